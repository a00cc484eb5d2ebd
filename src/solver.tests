import ./model
import ./samples { hours, total, trace_in }

fn bounds(reports: [Report], window: Window) -> Text {
  found = Solver(rain.in_order(reports), [window]).estimate(window)
  if found.most is some(most) { "{found.least}..{most}" } else { "{found.least}.." }
}

test "subtraction gives exact amounts, even through later reports" {
  expect bounds([total(0, 12, 35), total(0, 6, 10)], hours(6, 12)) == "25..25"
  expect bounds([total(0, 12, 35), total(6, 18, 30), total(12, 18, 1)], hours(0, 6)) == "6..6"
}

test "a long total isn't spread, but overlaps narrow it" {
  expect bounds([total(0, 24, 40)], hours(6, 12)) == "0..40"
  expect bounds([total(0, 12, 35), total(6, 18, 30)], hours(0, 6)) == "5..35"
}

test "a gap is never dry" {
  expect bounds([], hours(0, 6)) == "0.."
  expect bounds([total(0, 6, 0), total(12, 18, 0)], hours(6, 12)) == "0.."
  expect bounds([total(0, 6, 4), total(7, 13, 0)], hours(0, 12)) == "4.."
}

test "a trace is placed only where the other reports leave it one place" {
  expect bounds([trace_in(0, 12)], hours(0, 6)) == "0..T"
  expect bounds([trace_in(0, 12), total(6, 12, 0)], hours(0, 6)) == "T..T"
  expect bounds([trace_in(0, 6), trace_in(6, 12)], hours(0, 12)) == "T..T"
  expect bounds([total(0, 12, 35), total(0, 6, 35)], hours(6, 12)) == "0..T"
}

test "bounds are those found by trying every weather, and the cited reports alone give them" (
  seed: u32,
) {
  reports = model.small_reports(seed, errors_in_ten: 0)
  possible = model.weathers(reports)
  for window in model.all_windows() {
    found = Solver(reports, [window]).estimate(window)
    expect (found.least, found.most) == model.bounds(possible, window)
    expect found.reports.all(report => reports.has(report))
    expect bounds(found.reports, window) == bounds(reports, window)
  }
}

// The most tenths that can fall from each hour to each other, by Floyd and Warshall's algorithm.
fn plain_limits(reports: [Report], hour_count: Size) -> List<List<Int?>> {
  size = hour_count + 1
  var limits = List.filled_by(size, from => List.filled_by(size, to => if to <= from {
    some(0)
  } else {
    none
  }))

  for report in reports {
    start = report.window.start.seconds() / 3600
    end = report.window.end.seconds() / 3600
    limits[start][end] = report.amount.tenths()
    limits[end][start] = -report.amount.tenths()
  }

  for middle in 0..size {
    for from in 0..size {
      first = limits[from][middle] else continue
      for to in 0..size {
        sum = first + (limits[middle][to] else continue)
        limits[from][to] = min(sum, limits[from][to] else sum)
      }
    }
  }

  limits
}

test "over three days, bounds match a plain search and hold the real weather" (seed: u32) {
  (hourly, reports) = model.long_record(seed, 72)
  limits = plain_limits(reports, 72)
  for length in [1, 3, 6, 24, 36] {
    periods = List.filled_by(72 / length, index => hours(index * length, (index + 1) * length))
    solver = Solver(reports, periods)
    for index, period in periods {
      found = solver.estimate(period)
      expect found.allows(model.amount_of(model.observed(hourly, period)))
      expect limits[(index + 1) * length][index * length] == -found.least.tenths()
      expect limits[index * length][(index + 1) * length] == found.most.map(most => most.tenths())
    }
  }
}
