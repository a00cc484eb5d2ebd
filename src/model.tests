// A slow model of the spec: in a world of a few hours, try every kind of weather in each hour.
import random
import ./rain { Amount, Precision, Report, Window }
import ./samples { hours }

pub const world_hours = 5

// In the model, a value is -1 for dry, 0 for a trace, or else a number of tenths.
const most_reported = 3

pub fn value_of(amount: Amount) -> Int {
  match amount {
    :dry => -1
    :trace => 0
    :measured(tenths) => tenths
  }
}

pub fn amount_of(value: Int) -> Amount {
  if value < 0 { :dry } else if value == 0 { :trace } else { :measured(value) }
}

// At a station that rounds, the model's rain comes in parts, of which this many make a tenth.
pub const parts_per_tenth = 8

// What a station reports for a value of the weather, which counts parts if the station rounds.
pub fn reported(value: Int, precision: Precision) -> Int {
  if precision is :whole { return value }
  if value <= 0 { -1 } else { (value + parts_per_tenth / 2) / parts_per_tenth }
}

fn hour_of(moment: Moment) -> Int { moment.seconds() / 3600 }

// What an honest station would report for a window, given each hour's value.
pub fn observed(hourly: [Int], window: Window, precision: Precision = :whole) -> Int {
  part = hourly[hour_of(window.start)..hour_of(window.end)]
  if part.all(value => value < 0) {
    -1
  } else {
    reported(part.sum(value => max(value, 0)), precision)
  }
}

// Every weather that the reports are all true of. One more than `most_reported` stands for any
// more.
pub fn weathers(reports: [Report]) -> List<List<Int>> {
  var found: List<List<Int>> = [[]]
  for end in 1..=world_hours {
    due = reports.filter(report => hour_of(report.window.end) == end)
    var longer = List<List<Int>>()
    for hourly in found {
      for value in -1..=most_reported + 1 {
        next = hourly + [value]
        if due.all(report => observed(next, report.window) == value_of(report.amount)) {
          longer.push(next)
        }
      }
    }

    found = longer
  }

  found
}

pub fn bounds(possible: [List<Int>], window: Window) -> (Amount, Amount?) {
  values = possible.map(hourly => observed(hourly, window))
  least = values.min() else panic("no weather is possible")
  most = values.max() else panic("no weather is possible")
  is_open = possible.any(
    hourly => hourly[hour_of(window.start)..hour_of(window.end)].has(most_reported + 1)
  )
  (amount_of(least), if is_open { none } else { amount_of(most) })
}

pub fn all_windows() -> List<Window> {
  var windows = List<Window>()
  for end in 1..=world_hours {
    for start in 0..end { windows.push(hours(start, end)) }
  }

  windows
}

// Up to eight reports of one weather, of which about `errors_in_ten` in ten are made up instead.
pub fn small_reports(seed: u32, errors_in_ten: Int) -> List<Report> {
  var rng = random.new(seed), reports = List<Report>()
  hourly = List.filled_by(world_hours, _ => [-1, -1, 0, 1, 2][rng.below(5)])
  windows = all_windows()
  for _ in 0..rng.below(9) {
    window = windows[rng.below(windows.size)]
    value = if rng.below(10) < errors_in_ten { rng.below(5) - 1 } else { observed(hourly, window) }
    if value <= most_reported { reports.push(Report { window, amount: amount_of(value) }) }
  }

  rain.in_order(reports)
}

// Each hour's value for a longer stretch, and honest reports of it at odd times and with gaps.
pub fn long_record(
  seed: u32,
  hour_count: Size,
  precision: Precision = :whole,
) -> (List<Int>, List<Report>) {
  var rng = random.new(seed), reports = List<Report>()
  wetness = 1 + rng.below(9)
  hourly = List.filled_by(hour_count, _ => if rng.below(10) < wetness { rng.below(20) } else { -1 })
  for length in [1, 6, 12, 24] {
    chance = rng.below(8)
    for end in length..=hour_count {
      if rng.below(20) >= chance { continue }
      window = hours(end - length, end)
      reports.push(Report { window, amount: amount_of(observed(hourly, window, precision)) })
    }
  }

  (hourly, rain.in_order(reports))
}
