// The command: it reads its arguments and the reports, and writes the feed.
import cli
import file_details
import io
import system
import time
import ./feed { Feed, Rounding }
import ./input
import ./periods { Schedule }

// Turns stations' overlapping precipitation totals into a feed of consecutive periods. FILE, or
// standard input, is CSV with the columns station, end, hours and amount. A line with yes in the
// optional column correction replaces the station's ordinary lines for the same hours and end.
data Options {
  file: cli.FileOrDash?,
  period: periods.Length,            // the length of each period, such as 1h, 6h or 24h
  from: time.Timestamp?,             // when the first period starts, such as 2027-01-09T06:00:00Z
  to: time.Timestamp?,               // when the last period ends
  out: cli.File?,                    // save the feed here, in place of printing it
  conflicts: cli.File?,              // save the groups of contradictory reports here, as CSV
  rounded: Bool,                     // every station rounds each total by itself
  rounded_stations: List<cli.File>,  // only those in this CSV file's station column do
}

Options is cli.Cli {
  file as "FILE",
  period as "-p --period LENGTH",
  from as "--from TIME",
  to as "--to TIME",
  out as "-o --out FILE",
  conflicts as "--conflicts FILE",
  rounded as "--rounded",
  rounded_stations as "--rounded-stations FILE"
}

const exit_reports_set_aside: u8 = 1
const exit_refused: u8 = 2
const exit_output_lost: u8 = 3

// Why the run has to stop, in words for the user.
type Stop { exit_code: u8, messages: List<Text> }
  claim @exit_code >= 2  // 0 and 1 both tell the caller that there's a new feed.

fn refusal(message: Str) -> Stop { Stop { exit_code: exit_refused, messages: [message] } }

fn Options.schedule(self) -> Schedule {
  from = @from.map(given => given.moment())
  to = @to.map(given => given.moment())
  if from is some(start) and to is some(end) {
    if end <= start { fail refusal("--to must be later than --from") }
    if (end - start).round_down(@period) != end - start {
      fail refusal("--to must be a whole number of periods after --from")
    }
  }

  Schedule { length: @period, from, to }
}

fn Options.rounding(self) -> Rounding {
  claim if succeeds { (result is :all) == @rounded }
  claim if @rounded and not @rounded_stations.is_empty() { fails }

  if @rounded {
    if @rounded_stations.is_empty() { return :all }
    fail refusal("give either --rounded or --rounded-stations, but not both")
  }

  var names = Set<Text>()
  for list in @rounded_stations { names.add_all(read_list(list)) }
  :only(names)
}

fn read_list(list: cli.File) -> Set<Text> {
  bytes = io.reader(list.path()).read_all() catch e { fail refusal("{e}") }
  text = bytes.utf8() else fail refusal("{list.text()} isn't UTF-8")
  input.read_station_names(text) catch invalid {
    fail Stop {
      exit_code: exit_refused,
      messages: invalid.messages.map(message => "{list.text()}: {message}"),
    }
  }
}

// Refuses a run in which the input, the feed and the conflicts aren't three different files, or
// that would overwrite a list of stations.
fn Options.check_files(self) {
  input_file = @file?.path() else redirection("/dev/stdin")
  feed_file = @out?.path() else redirection("/dev/stdout")
  conflicts_file = @conflicts?.path()
  feed_name = if @out is none { "standard output" } else { "--out" }

  var sources: List<(Path?, Str)> = [(input_file, "the input")]
  for list in @rounded_stations { sources.push((list.path(), "the list of stations")) }
  for (source, source_name) in sources {
    if is_one_file(feed_file, source) { fail refusal("{feed_name} would overwrite {source_name}") }
    if is_one_file(conflicts_file, source) {
      fail refusal("--conflicts would overwrite {source_name}")
    }
  }

  if is_one_file(feed_file, conflicts_file) or is_one_new_file(@out?.path(), conflicts_file) {
    fail refusal("{feed_name} and --conflicts are the same file")
  }
}

// Returns a standard stream's path if it leads to a regular file, since a terminal or a pipe has
// nothing to overwrite. Failing to look is no reason to refuse a run: the stream may still work.
fn redirection(stream: Path) -> Path? {
  found = try (io.stat(stream) catch _ { none })
  if found.kind is :file { stream } else { none }
}

fn is_one_file(first: Path?, second: Path?) -> Bool {
  (some(one), some(other)) = (first, second) else return false
  io.is_same_file(one, other) catch e { fail refusal("{e}") }
}

// Whether two saves would make the same file. A save follows a link, even one that leads nowhere.
fn is_one_new_file(first: Path?, second: Path?) -> Bool {
  (some(one), some(other)) = (first, second) else return false
  {
    if io.stat(one) is not none or io.stat(other) is not none { return false }
    (here, there) = (file_details.resolve_link(one), file_details.resolve_link(other))
    io.is_within(here, there) and io.is_within(there, here)
  } catch e {
    fail refusal("{e}")
  }
}

fn read_feed(options: Options) -> Feed {
  // A feed is only made once the rounding options have passed, and with the rounding that they
  // give.
  claim if succeeds { Options.rounding returned _ }
  claim before Feed.new(_, _, used) {
    last Options.rounding returned asked and identical(used, asked)
  }

  schedule = options.schedule()
  rounding = options.rounding()
  bytes = io.reader_or_stdin(options.file?.path()).read_all() catch e { fail refusal("{e}") }
  text = bytes.utf8() else fail refusal("the input isn't UTF-8")
  stations = input.read_stations(text) catch invalid {
    fail Stop { exit_code: exit_refused, messages: invalid.messages }
  }

  Feed(stations, schedule, rounding) catch station {
    fail refusal("the periods of station {station.name} reach outside the years 0 to 9999")
  }
}

// Control characters are escaped, since a message can include a station's name.
fn tell(message: Str) { Log.line("rainfeed: {system.unquoted_line(message)}") }

fn run(options: Options) -> u8 {
  // Nothing is written until the options and all of the input have passed.
  claim before io.save_or_print(_, _) { Options.check_files returned _ and read_feed returned _ }
  claim never uses files except [files.read, io.save_or_print]
  claim never uses Stdout except [io.save_or_print]

  // The exit code is 0 or 1 only if all was written, and 1 just when there were conflicts.
  claim if succeeds {
    io.save_or_print never failed
      and io.save_or_print.calls.size == if options.conflicts is none { 1 } else { 2 }
  }

  claim if succeeds {
    last read_feed returned prepared and result == if prepared.has_conflicts() { 1 } else { 0 }
  }

  options.check_files()
  prepared = read_feed(options)

  // The conflicts are saved first, so that a new feed never refers to ones that weren't saved.
  if options.conflicts is some(file) {
    io.save_or_print(file.path(), add => prepared.write_conflicts(add)) catch e {
      fail Stop { exit_code: exit_output_lost, messages: ["couldn't write the conflicts: {e}"] }
    }
  }

  io.save_or_print(options.out?.path(), add => prepared.write(add)) catch e {
    fail Stop { exit_code: exit_output_lost, messages: ["couldn't write the feed: {e}"] }
  }

  set_aside = prepared.set_aside_count()
  if set_aside == 0 { return 0 }
  if options.conflicts is none {
    for message in prepared.describe_conflicts() { tell(message) }
  }

  tell("{set_aside} contradictory reports were set aside")
  exit_reports_set_aside
}

fn main() -> u8 {
  options = cli.read<Options>("rainfeed") catch e { return cli.report(e) }
  run(options) catch stop {
    for message in stop.messages { tell(message) }
    stop.exit_code
  }
}
