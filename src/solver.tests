import ./model
import ./plain
import ./samples { hours, total, trace_in }

fn bounds(reports: [Report], window: Window, precision: Precision = :whole) -> Text {
  found =
    Solver(rain.in_order(reports), precision, Questions { windows: [window] }).estimate(window)
  if found.most is some(most) { "{found.least}..{most}" } else { "{found.least}.." }
}

test "subtraction gives exact amounts, even through later reports" {
  expect bounds([total(0, 12, 35), total(0, 6, 10)], hours(6, 12)) == "25..25"
  expect bounds([total(0, 12, 35), total(6, 18, 30), total(12, 18, 1)], hours(0, 6)) == "6..6"
}

test "a long total isn't spread, but overlaps narrow it" {
  expect bounds([total(0, 24, 40)], hours(6, 12)) == "0..40"
  expect bounds([total(0, 12, 35), total(6, 18, 30)], hours(0, 6)) == "5..35"
}

test "a gap is never dry" {
  expect bounds([], hours(0, 6)) == "0.."
  expect bounds([total(0, 6, 0), total(12, 18, 0)], hours(6, 12)) == "0.."
  expect bounds([total(0, 6, 4), total(7, 13, 0)], hours(0, 12)) == "4.."
}

test "a trace is placed only where the other reports leave it one place" {
  expect bounds([trace_in(0, 12)], hours(0, 6)) == "0..T"
  expect bounds([trace_in(0, 12), total(6, 12, 0)], hours(0, 6)) == "T..T"
  expect bounds([trace_in(0, 6), trace_in(6, 12)], hours(0, 12)) == "T..T"
  expect bounds([total(0, 12, 35), total(0, 6, 35)], hours(6, 12)) == "0..T"
}

test "bounds are those found by trying every weather, and the cited reports alone give them" (
  seed: u32,
) {
  reports = model.small_reports(seed, errors_in_ten: 0)
  possible = model.weathers(reports)
  for window in model.all_windows() {
    found = Solver(reports, :whole, Questions { windows: [window] }).estimate(window)
    expect (found.least, found.most) == model.bounds(possible, window)
    expect found.reports.all(report => reports.has(report))
    expect bounds(found.reports, window) == bounds(reports, window)
  }
}

// The most tenths that can fall from each hour to each other, by Floyd and Warshall's algorithm.
fn plain_limits(reports: [Report], hour_count: Size) -> List<List<Int?>> {
  size = hour_count + 1
  var limits = List.filled_by(size, from => List.filled_by(size, to => if to <= from {
    some(0)
  } else {
    none
  }))

  for report in reports {
    start = report.window.start.seconds() / 3600
    end = report.window.end.seconds() / 3600
    limits[start][end] = report.amount.tenths()
    limits[end][start] = -report.amount.tenths()
  }

  for middle in 0..size {
    for from in 0..size {
      first = limits[from][middle] else continue
      for to in 0..size {
        sum = first + (limits[middle][to] else continue)
        limits[from][to] = min(sum, limits[from][to] else sum)
      }
    }
  }

  limits
}

test "over three days, bounds match a plain search and hold the real weather" (seed: u32) {
  (hourly, reports) = model.long_record(seed, 72)
  limits = plain_limits(reports, 72)
  for length in [1, 3, 6, 24, 36] {
    periods = List.filled_by(72 / length, index => hours(index * length, (index + 1) * length))
    solver = Solver(reports, :whole, Questions { windows: periods })
    for index, period in periods {
      found = solver.estimate(period)
      expect found.allows(model.amount_of(model.observed(hourly, period)))
      expect limits[(index + 1) * length][index * length] == -found.least.tenths()
      expect limits[index * length][(index + 1) * length] == found.most.map(most => most.tenths())
    }
  }
}

test "subtracting rounded totals leaves room for both roundings" {
  expect bounds([total(0, 12, 35), total(0, 6, 10)], hours(6, 12), :rounded) == "24..26"
  expect bounds([total(0, 12, 36), total(0, 6, 35)], hours(6, 12), :rounded) == "T..2"
  expect bounds([total(0, 12, 35), total(0, 6, 35)], hours(6, 12), :rounded) == "0..1"
  expect bounds([total(0, 12, 7), total(0, 6, 0)], hours(6, 12), :rounded) == "7..7"
}

test "a sum of rounded totals is rounded once, however many there are" {
  tens = List.filled_by(1000, hour => total(hour, hour + 1, 10))
  expect bounds(tens, hours(0, 2), :rounded) == "19..21"
  expect bounds(tens, hours(0, 3), :rounded) == "29..31"
  expect bounds(tens, hours(0, 1000), :rounded) == "9500..10500"

  traces = List.filled_by(1000, hour => trace_in(hour, hour + 1))
  expect bounds(traces, hours(0, 2), :rounded) == "T..1"
  expect bounds(traces, hours(0, 1000), :rounded) == "T..500"
}

fn cited_if_rounded(reports: [Report], window: Window) -> List<Report> {
  Solver(rain.in_order(reports), :rounded, Questions { windows: [window] }).estimate(window).reports
}

test "a rounded total is cited alone for its own hours, though others narrow its rain" {
  day = total(0, 12, 21)
  expect cited_if_rounded([total(0, 6, 10), total(6, 12, 10), day], day.window) == [day]
}

test "a rounded trace isn't cited for a bound that it doesn't move" {
  measured = [total(0, 6, 10), total(12, 18, 3)]
  expect cited_if_rounded(measured + [trace_in(6, 12)], hours(0, 24)) == measured
}

test "rounded bounds hold the real rain, are the narrowest, and follow from what's cited" (
  seed: u32,
) {
  (hourly, reports) = model.long_record(seed, 48, :rounded)
  for length in [1, 3, 6, 24, 48] {
    periods = List.filled_by(48 / length, index => hours(index * length, (index + 1) * length))
    solver = Solver(reports, :rounded, Questions { windows: periods })
    for period in periods {
      found = solver.estimate(period)
      expect found.allows(model.amount_of(model.observed(hourly, period, :rounded)))

      least = model.value_of(found.least)
      most = found.most.map(amount => model.value_of(amount))
      expect plain.allows(reports, period, least, :rounded)
      expect plain.allows(reports, period, most else 1_000_000, :rounded)
      expect least == -1 or not plain.allows(found.reports, period, least - 1, :rounded)
      if most is some(value) {
        expect not plain.allows(found.reports, period, value + 1, :rounded)
      }
    }
  }
}
