// A plain way to tell whether reports can all be true, wherever they start and end. It shares
// nothing with the program's search, and is itself compared with trying every weather.
import random
import ./model
import ./rain { Precision, Report, Window }
import ./samples { hours }

pub fn can_all_be_true(reports: [Report], precision: Precision = :whole) -> Bool {
  var moments = reports.flat_map(report => [report.window.start, report.window.end])
  moments.sort()
  moments.dedup()
  match precision {
    :whole => tenths_can_fall(reports, moments) and traces_can_fall(reports, moments)
    :rounded => fractions_can_fall(reports, moments)
  }
}

fn tenths_can_fall(reports: [Report], moments: [Moment]) -> Bool {
  readings_can_fit(reports, moments, amount => (amount.tenths(), amount.tenths()))
}

// Counts in parts so small that giving up one at each moment costs less than half a tenth. If any
// rainfall fits, then one in those parts does.
fn fractions_can_fall(reports: [Report], moments: [Moment]) -> Bool {
  half = moments.size + 1
  readings_can_fit(reports, moments, amount => match amount {
    :dry => (0, 0)
    :trace => (1, half - 1)
    :measured(tenths) => (2 * half * tenths - half, 2 * half * tenths + half - 1)
  })
}

// Raises a gauge's readings until they fit every report. By Bellman and Ford's argument, that takes
// at most a round for each moment if any readings fit.
fn readings_can_fit(
  reports: [Report],
  moments: [Moment],
  range_of: fn(rain.Amount) -> (Int, Int),
) -> Bool {
  rises = reports.map(
    report => (
      moments.partition_point(moment => moment < report.window.start),
      moments.partition_point(moment => moment < report.window.end),
      range_of(report.amount),
    )
  )

  var readings = List.filled(moments.size, 0)
  for _ in 0..=moments.size {
    for (start, end, (least, most)) in rises {
      readings[end] = max(readings[end], readings[start] + least)
      readings[start] = max(readings[start], readings[end] - most)
    }

    for index in 1..readings.size { readings[index] = max(readings[index], readings[index - 1]) }
    if rises.all(
      ((start, end, (least, most))) => least <= readings[end] - readings[start] <= most
    ) {
      return true
    }
  }

  false
}

// A trace needs some time that no report says was dry.
fn traces_can_fall(reports: [Report], moments: [Moment]) -> Bool {
  maybe_wet = moments.filter(
    moment => not reports.any(report => report.amount is :dry and includes(report.window, moment))
  )
  reports.all(
    report => report.amount is not :trace
      or maybe_wet.any(moment => includes(report.window, moment))
  )
}

fn includes(window: Window, moment: Moment) -> Bool { window.start <= moment < window.end }

// Whether the reports leave room for a window to have had this value, as the model counts values.
pub fn allows(
  reports: [Report],
  window: Window,
  value: Int,
  precision: Precision = :whole,
) -> Bool {
  can_all_be_true(reports + [Report { window, amount: model.amount_of(value) }], precision)
}

test "reports can all be true just when some weather fits them" (seed: u32) {
  reports = model.small_reports(seed, errors_in_ten: 4)
  expect can_all_be_true(reports) == not model.weathers(reports).is_empty()
}

// So a bound is the narrowest if it's allowed itself, and the value just beyond it isn't.
test "a window is allowed every value from its least to its most, and no other" (seed: u32) {
  reports = model.small_reports(seed, errors_in_ten: 0)
  possible = model.weathers(reports)
  for window in model.all_windows() {
    (least, most) = model.bounds(possible, window)
    for value in -1..=16 {
      is_above = most is some(amount) and value > model.value_of(amount)
      expect allows(reports, window, value) == (value >= model.value_of(least) and not is_above)
    }
  }
}

// The model's parts are fine enough for three hours, and 20 of them are more than any report here.
test "rounded reports can all be true just when some rainfall fits them" (seed: u32) {
  var rng = random.new(seed)
  reports = List.filled_by(rng.between(2, 5), _ => {
    start = rng.below(3)
    Report {
      window: hours(start, rng.between(start + 1, 3)),
      amount: model.amount_of(rng.between(-1, 2)),
    }
  })

  var rainfalls: List<List<Int>> = [[]]
  for end in 1..=3 {
    due = reports.filter(report => report.window.end == samples.hour(end))
    rainfalls = rainfalls
      .flat_map(hourly => List.filled_by(21, parts => hourly + [parts]))
      .filter(
        hourly => due.all(
          report => model.observed(hourly, report.window, :rounded) == model.value_of(report.amount)
        )
      )
  }

  expect can_all_be_true(reports, :rounded) == not rainfalls.is_empty()
}
