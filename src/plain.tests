// A plain way to tell whether reports can all be true, wherever they start and end. It shares
// nothing with the program's search, and is itself compared with trying every weather.
import ./model
import ./rain { Report, Window }

pub fn can_all_be_true(reports: [Report]) -> Bool {
  var moments = reports.flat_map(report => [report.window.start, report.window.end])
  moments.sort()
  moments.dedup()
  tenths_can_fall(reports, moments) and traces_can_fall(reports, moments)
}

// Raises a gauge's readings until they fit every report. By Bellman and Ford's argument, that takes
// at most a round for each moment if any readings fit.
fn tenths_can_fall(reports: [Report], moments: [Moment]) -> Bool {
  rises = reports.map(
    report => (
      moments.partition_point(moment => moment < report.window.start),
      moments.partition_point(moment => moment < report.window.end),
      report.amount.tenths(),
    )
  )

  var readings = List.filled(moments.size, 0)
  for _ in 0..=moments.size {
    for (start, end, tenths) in rises {
      readings[end] = max(readings[end], readings[start] + tenths)
      readings[start] = readings[end] - tenths
    }

    for index in 1..readings.size { readings[index] = max(readings[index], readings[index - 1]) }
    if rises.all(((start, end, tenths)) => readings[end] - readings[start] == tenths) {
      return true
    }
  }

  false
}

// A trace needs some time that no report says was dry.
fn traces_can_fall(reports: [Report], moments: [Moment]) -> Bool {
  maybe_wet = moments.filter(
    moment => not reports.any(report => report.amount is :dry and includes(report.window, moment))
  )
  reports.all(
    report => report.amount is not :trace
      or maybe_wet.any(moment => includes(report.window, moment))
  )
}

fn includes(window: Window, moment: Moment) -> Bool { window.start <= moment < window.end }

// Whether the reports leave room for a window to have had this value, as the model counts values.
pub fn allows(reports: [Report], window: Window, value: Int) -> Bool {
  can_all_be_true(reports + [Report { window, amount: model.amount_of(value) }])
}

test "reports can all be true just when some weather fits them" (seed: u32) {
  reports = model.small_reports(seed, errors_in_ten: 4)
  expect can_all_be_true(reports) == not model.weathers(reports).is_empty()
}

// So a bound is the narrowest if it's allowed itself, and the value just beyond it isn't.
test "a window is allowed every value from its least to its most, and no other" (seed: u32) {
  reports = model.small_reports(seed, errors_in_ten: 0)
  possible = model.weathers(reports)
  for window in model.all_windows() {
    (least, most) = model.bounds(possible, window)
    for value in -1..=16 {
      is_above = most is some(amount) and value > model.value_of(amount)
      expect allows(reports, window, value) == (value >= model.value_of(least) and not is_above)
    }
  }
}
