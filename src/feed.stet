// Puts the parts together for each station, and writes the feed as CSV.
import csv
import time
import ./conflict { is_in_any }
import ./corrections { Station }
import ./disputes { Disputes, are_conflicts_during }
import ./estimate { Estimate }
import ./periods { Periods, Schedule }
import ./rain { Precision, Report, are_among, stands_for }
import ./screening { Screening }
import ./solver { Solver }
import ./weather { Weather, fell_at_least, fell_at_most, is_true }

pub type StationFeed { station: Station, periods: Periods, screening: Screening }
  // Each of the station's reports is accepted or in a conflict, and no other report is either.
  claim every report: Report { @screening.has(report) == @station.lines.has(report) }

pub type Feed { stations: List<StationFeed> }

// Which stations round each total.
pub type Rounding = all | only(Set<Text>)

fn Rounding.precision_of(self, station: Str) -> Precision {
  match self {
    :all => :rounded
    :only(names) => if names.has(station) { :rounded } else { :whole }
  }
}

// A station's periods would reach outside the years that a timestamp can show.
pub data StationOutOfRange { name: Text }

// Does all that can refuse the input, so that a feed is never abandoned halfway because of it.
pub fn Feed.new(take stations: List<Station>, schedule: Schedule, rounding: Rounding) -> Feed {
  // Every station is in the feed, with the periods that were asked for.
  claim if succeeds { are_parts_for(result.stations, old stations, schedule) }

  // A station is taken to round just when that was asked for.
  claim if succeeds {
    every part in result.stations {
      (part.screening.precision is :rounded)
        == if rounding is :only(names) { names.has(part.station.name) } else { true }
    }
  }

  var feeds = List<StationFeed>()
  for station in take stations {
    covered = schedule.periods(station.extent) catch _ {
      fail StationOutOfRange { name: station.name }
    }

    screened =
      screening.screen(rain.in_order(station.lines.keys()), rounding.precision_of(station.name))
    feeds.push(StationFeed { station, periods: covered, screening: screened })
  }

  Feed { stations: feeds }
}

spec fn are_parts_for(parts: [StationFeed], stations: [Station], schedule: Schedule) -> Bool {
  parts.size == stations.size and every index, part in parts {
    identical(part.station, stations[index]) and part.periods.follow(schedule, part.station.extent)
  }
}

type Status = exact | dry_or_trace | range | at_least | unknown

fn status_of(estimate: Estimate) -> Status {
  claim (result is :exact) == (estimate.most == estimate.least)
  claim (result is :dry_or_trace) == (estimate.least is :dry and estimate.most is some(:trace))
  claim (result is :at_least) == (estimate.least is not :dry and estimate.most is none)
  claim (result is :unknown) == (estimate.least is :dry and estimate.most is none)

  if estimate.exact() is not none { return :exact }
  match (estimate.least, estimate.most) {
    (:dry, none) => :unknown
    (_, none) => :at_least
    (:dry, some(:trace)) => :dry_or_trace
    (_, some(_)) => :range
  }
}

// Passes the feed to `add` a row at a time, since it can be much larger than the input.
pub fn Feed.write<E>(self, add: fn([u8]) fails E) {
  // Each station is written once, in order.
  claim before StationFeed.write(part, _, _) {
    @stations.get(StationFeed.write.calls.size) is some(next) and identical(part, next)
  } except [add]

  claim if succeeds { StationFeed.write.calls.size == @stations.size } except [add]

  var out = csv.Writer.for_programs(',', line_ending: :lf)
  out.write_row([
    "station", "start", "end", "status", "amount", "min", "max", "reports", "conflicts",
  ])
  add(out.take_text())
  for part in @stations { part.write(edit out, add) }
}

fn StationFeed.write<E>(self, edit out: csv.Writer, add: fn([u8]) fails E) {
  // There's a row for each period, in order, and it has the estimate for that period.
  claim before cells(name, estimate, conflict_numbers) {
    name == @station.name
      and @is_estimate_for(cells.calls.size, estimate)
      and are_conflicts_during(conflict_numbers, @screening.conflicts, estimate.window)
  } except [add]

  claim before csv.Writer.write_row(_, row) { last cells returned made and row == made } except [
    add,
  ]
  claim if succeeds {
    cells.calls.size == @periods.count and csv.Writer.write_row.calls.size == @periods.count
  } except [add]

  accepted = @screening.accepted
  solver = Solver(accepted, @screening.precision, @periods.questions_about(accepted))
  disputed = Disputes(@screening.conflicts)
  for index in 0..@periods.count {
    window = @periods.window(index)
    out.write_row(cells(@station.name, solver.estimate(window), disputed.during(window)))
    add(out.take_text())
  }
}

spec fn StationFeed.is_estimate_for(self, index: Int, estimate: Estimate) -> Bool {
  index < @periods.count
    and estimate.window.start.micros() == @periods.boundary(index)
    and estimate.window.end.micros() == @periods.boundary(index + 1)
    and estimate.precision == @screening.precision
    and are_among(estimate.reports, @screening.accepted)
}

// What that means for a reader of the row.
pub proof fn row_can_be_trusted(part: StationFeed, index: Int, estimate: Estimate) {
  require part.is_estimate_for(index, estimate)

  // It cites only reports that the station made, and none that was set aside.
  claim every report in estimate.reports {
    part.station.lines.has(report) and not is_in_any(report, part.screening.conflicts)
  }

  // Any weather that the accepted reports allow is within its bounds, so if it's exact then they
  // allow no other amount.
  claim every weather: Weather {
    if every report in part.screening.accepted {
      is_true(report, part.screening.precision, weather)
    } {
      fell_at_least(weather, part.screening.precision, estimate.window, estimate.least)
        and if estimate.most is some(most) {
          fell_at_most(weather, part.screening.precision, estimate.window, most)
        }
    }
  }
}

fn cells(station: Str, estimate: Estimate, conflict_numbers: [Int]) -> List<Text> {
  claim result.size == 9 and result[0] == station
  claim time.parse(result[1]) == estimate.window.start
  claim time.parse(result[2]) == estimate.window.end

  // A row is called exact, and has an amount, just when its bounds meet.
  claim (result[3] == "exact") == (estimate.most == estimate.least)
  claim if result[3] == "exact" { stands_for(result[4], estimate.least) } else { result[4] == "" }

  claim stands_for(result[5], estimate.least)
  claim if estimate.most is some(most) { stands_for(result[6], most) } else { result[6] == "" }

  [
    station,
    rain.timestamp(estimate.window.start),
    rain.timestamp(estimate.window.end),
    status_of(estimate).name,
    amount_cell(estimate.exact()),
    amount_cell(estimate.least),
    amount_cell(estimate.most),
    estimate.reports.map(report => report.citation(estimate.precision)).join(" "),
    spaced(conflict_numbers),
  ]
}

fn amount_cell(amount: rain.Amount?) -> Text {
  if amount is some(known) { "{known}" } else { "" }
}

fn spaced(numbers: [Int]) -> Text { numbers.map(number => "{number}").join(" ") }

// Passes `add` a row of CSV for each report of each conflict.
pub fn Feed.write_conflicts<E>(self, add: fn([u8]) fails E) {
  var out = csv.Writer.for_programs(',', line_ending: :lf)
  out.write_row(["station", "conflict", "end", "hours", "amount", "lines"])
  add(out.take_text())
  for part in @stations {
    for index, found in part.screening.conflicts {
      for report in found.reports {
        out.write_row([
          part.station.name,
          "{index + 1}",
          rain.timestamp(report.window.end),
          "{report.hours()}",
          "{report.amount}",
          spaced(part.lines_of(report)),
        ])
        add(out.take_text())
      }
    }
  }
}

// A message for each conflict, which says where its reports are in the input.
pub fn Feed.describe_conflicts(self) -> List<Text> {
  var messages = List<Text>()
  for part in @stations {
    for index, found in part.screening.conflicts {
      reports = found.reports.map(report => part.describe(report)).join(", ")
      messages.push("{part.station.name}, conflict {index + 1}: {reports}")
    }
  }

  messages
}

fn StationFeed.describe(self, report: Report) -> Text {
  lines = @lines_of(report)
  citation = report.citation(@screening.precision)
  "{citation} ({if lines.size == 1 { "line" } else { "lines" }} {spaced(lines)})"
}

fn StationFeed.lines_of(self, report: Report) -> [Int] {
  @station.lines.get(report) else panic("a conflict's reports come from the input")
}

pub spec fn Feed.has_conflicts(self) -> Bool {
  any part in @stations { not part.screening.conflicts.is_empty() }
}

pub fn Feed.set_aside_count(self) -> Int {
  claim (result != 0) == @has_conflicts()

  @stations.sum(part => part.screening.set_aside().size)
}
