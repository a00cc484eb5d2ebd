// The command: it reads its arguments and the reports, and writes the feed.
import cli
import io
import system
import time
import ./feed { Feed }
import ./input
import ./periods { Schedule }

// Turns stations' overlapping precipitation totals into a feed of consecutive periods. FILE, or
// standard input, is CSV with the columns station, end, hours and amount.
data Options {
  file: cli.FileOrDash?,
  period: periods.Length,  // the length of each period, such as 1h, 6h or 24h
  from: time.Timestamp?,   // when the first period starts, such as 2027-01-09T06:00:00Z
  to: time.Timestamp?,     // when the last period ends
}

Options is cli.Cli {
  file as "FILE", period as "-p --period LENGTH", from as "--from TIME", to as "--to TIME"
}

const exit_reports_set_aside: u8 = 1
const exit_refused: u8 = 2
const exit_output_lost: u8 = 3

// Why the run has to stop, in words for the user.
type Stop { exit_code: u8, messages: List<Text> }

fn refusal(message: Str) -> Stop { Stop { exit_code: exit_refused, messages: [message] } }

fn Options.schedule(self) -> Schedule {
  from = @from.map(given => given.moment())
  to = @to.map(given => given.moment())
  if from is some(start) and to is some(end) {
    if end <= start { fail refusal("--to must be later than --from") }
    if (end - start).round_down(@period) != end - start {
      fail refusal("--to must be a whole number of periods after --from")
    }
  }

  Schedule { length: @period, from, to }
}

fn read_feed(options: Options) -> Feed {
  schedule = options.schedule()
  bytes = io.reader_or_stdin(options.file?.path()).read_all() catch e { fail refusal("{e}") }
  text = bytes.utf8() else fail refusal("the input isn't UTF-8")
  stations = input.read_stations(text) catch invalid {
    fail Stop { exit_code: exit_refused, messages: invalid.messages }
  }

  Feed(stations, schedule) catch station {
    fail refusal("the periods of station {station.name} reach outside the years 0 to 9999")
  }
}

// Control characters are escaped, since a message can include a station's name.
fn tell(message: Str) { Log.line("rainfeed: {system.unquoted_line(message)}") }

fn run(options: Options) -> u8 {
  prepared = read_feed(options)
  io.with_stdout(add => prepared.write(add)) catch e {
    fail Stop { exit_code: exit_output_lost, messages: ["the feed wasn't written in full: {e}"] }
  }

  set_aside = prepared.set_aside_count()
  if set_aside == 0 { return 0 }
  for message in prepared.describe_conflicts() { tell(message) }
  tell("{set_aside} contradictory reports were set aside")
  exit_reports_set_aside
}

fn main() -> u8 {
  options = cli.read<Options>("rainfeed") catch e { return cli.report(e) }
  run(options) catch stop {
    for message in stop.messages { tell(message) }
    stop.exit_code
  }
}
