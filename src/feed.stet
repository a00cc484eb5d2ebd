// Puts the parts together for each station, and writes the feed as CSV.
import csv
import ./estimate { Estimate }
import ./input { Station }
import ./periods { Periods, Schedule }
import ./rain
import ./screening { Screening }
import ./solver { Solver }

pub data StationFeed { station: Station, periods: Periods, screening: Screening }

pub data Feed { stations: List<StationFeed> }

// A station's periods would reach outside the years that a timestamp can show.
pub data StationOutOfRange { name: Text }

// Does all that can refuse the input, so that a feed is never abandoned halfway because of it.
pub fn Feed.new(take stations: List<Station>, schedule: Schedule) -> Feed {
  var feeds = List<StationFeed>()
  for station in take stations {
    covered = schedule.periods(station.extent) catch _ {
      fail StationOutOfRange { name: station.name }
    }

    screened = screening.screen(rain.in_order(station.lines.keys()))
    feeds.push(StationFeed { station, periods: covered, screening: screened })
  }

  Feed { stations: feeds }
}

type Status = exact | dry_or_trace | range | at_least | unknown

fn status_of(estimate: Estimate) -> Status {
  claim (result is :exact) == (estimate.most == estimate.least)

  if estimate.exact() is not none { return :exact }
  match (estimate.least, estimate.most) {
    (:dry, none) => :unknown
    (_, none) => :at_least
    (:dry, some(:trace)) => :dry_or_trace
    (_, some(_)) => :range
  }
}

// Passes the feed to `add` a row at a time, since it can be much larger than the input.
pub fn Feed.write<E>(self, add: fn([u8]) fails E) {
  var out = csv.Writer.for_programs(',', line_ending: :lf)
  out.write_row(["station", "start", "end", "status", "amount", "min", "max", "reports"])
  add(out.take_text())
  for part in @stations {
    accepted = part.screening.accepted
    solver = Solver(accepted, part.periods.touched_by(accepted))
    for index in 0..part.periods.count {
      out.write_row(cells(part.station.name, solver.estimate(part.periods.window(index))))
      add(out.take_text())
    }
  }
}

fn cells(station: Str, estimate: Estimate) -> List<Text> {
  [
    station,
    rain.timestamp(estimate.window.start),
    rain.timestamp(estimate.window.end),
    status_of(estimate).name,
    amount_cell(estimate.exact()),
    amount_cell(estimate.least),
    amount_cell(estimate.most),
    estimate.reports.map(report => "{report}").join(" "),
  ]
}

fn amount_cell(amount: rain.Amount?) -> Text {
  if amount is some(known) { "{known}" } else { "" }
}
