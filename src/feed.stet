// Puts the parts together for each station, and writes the feed as CSV.
import csv
import ./disputes { Disputes }
import ./estimate { Estimate }
import ./input { Station }
import ./periods { Periods, Schedule }
import ./rain
import ./screening { Screening }
import ./solver { Solver }

pub data StationFeed { station: Station, periods: Periods, screening: Screening }

pub data Feed { stations: List<StationFeed> }

// A station's periods would reach outside the years that a timestamp can show.
pub data StationOutOfRange { name: Text }

// Does all that can refuse the input, so that a feed is never abandoned halfway because of it.
pub fn Feed.new(take stations: List<Station>, schedule: Schedule) -> Feed {
  var feeds = List<StationFeed>()
  for station in take stations {
    covered = schedule.periods(station.extent) catch _ {
      fail StationOutOfRange { name: station.name }
    }

    screened = screening.screen(rain.in_order(station.lines.keys()))
    feeds.push(StationFeed { station, periods: covered, screening: screened })
  }

  Feed { stations: feeds }
}

type Status = exact | dry_or_trace | range | at_least | unknown

fn status_of(estimate: Estimate) -> Status {
  claim (result is :exact) == (estimate.most == estimate.least)

  if estimate.exact() is not none { return :exact }
  match (estimate.least, estimate.most) {
    (:dry, none) => :unknown
    (_, none) => :at_least
    (:dry, some(:trace)) => :dry_or_trace
    (_, some(_)) => :range
  }
}

// Passes the feed to `add` a row at a time, since it can be much larger than the input.
pub fn Feed.write<E>(self, add: fn([u8]) fails E) {
  var out = csv.Writer.for_programs(',', line_ending: :lf)
  out.write_row([
    "station", "start", "end", "status", "amount", "min", "max", "reports", "conflicts",
  ])
  add(out.take_text())
  for part in @stations {
    accepted = part.screening.accepted
    solver = Solver(accepted, part.periods.touched_by(accepted))
    disputed = Disputes(part.screening.conflicts)
    for index in 0..part.periods.count {
      window = part.periods.window(index)
      out.write_row(cells(part.station.name, solver.estimate(window), disputed.during(window)))
      add(out.take_text())
    }
  }
}

fn cells(station: Str, estimate: Estimate, conflict_numbers: [Int]) -> List<Text> {
  [
    station,
    rain.timestamp(estimate.window.start),
    rain.timestamp(estimate.window.end),
    status_of(estimate).name,
    amount_cell(estimate.exact()),
    amount_cell(estimate.least),
    amount_cell(estimate.most),
    estimate.reports.map(report => "{report}").join(" "),
    spaced(conflict_numbers),
  ]
}

fn amount_cell(amount: rain.Amount?) -> Text {
  if amount is some(known) { "{known}" } else { "" }
}

fn spaced(numbers: [Int]) -> Text { numbers.map(number => "{number}").join(" ") }

// Passes `add` a row of CSV for each report of each conflict.
pub fn Feed.write_conflicts<E>(self, add: fn([u8]) fails E) {
  var out = csv.Writer.for_programs(',', line_ending: :lf)
  out.write_row(["station", "conflict", "end", "hours", "amount", "lines"])
  add(out.take_text())
  for part in @stations {
    for index, found in part.screening.conflicts {
      for report in found.reports {
        out.write_row([
          part.station.name,
          "{index + 1}",
          rain.timestamp(report.window.end),
          "{report.hours()}",
          "{report.amount}",
          spaced(part.lines_of(report)),
        ])
        add(out.take_text())
      }
    }
  }
}

// A message for each conflict, which says where its reports are in the input.
pub fn Feed.describe_conflicts(self) -> List<Text> {
  var messages = List<Text>()
  for part in @stations {
    for index, found in part.screening.conflicts {
      reports = found.reports.map(report => part.describe(report)).join(", ")
      messages.push("{part.station.name}, conflict {index + 1}: {reports}")
    }
  }

  messages
}

fn StationFeed.describe(self, report: rain.Report) -> Text {
  lines = @lines_of(report)
  "{report} ({if lines.size == 1 { "line" } else { "lines" }} {spaced(lines)})"
}

fn StationFeed.lines_of(self, report: rain.Report) -> [Int] {
  @station.lines.get(report) else panic("a conflict's reports come from the input")
}

pub fn Feed.set_aside_count(self) -> Int {
  @stations.sum(part => part.station.lines.size - part.screening.accepted.size)
}
