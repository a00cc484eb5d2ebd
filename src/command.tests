// What the tests of the whole command share. They run the real main on a simulated machine.
import csv
import server/scenarios { CommandResult, read_file, run_command }
import ./audit
import ./main
import ./runs { Run }

pub const header = "station,end,hours,amount\n"
pub const marked_header = "station,end,hours,amount,correction\n"
pub const feed_header = "station,start,end,status,amount,min,max,reports,conflicts\n"
pub const conflicts_header = "station,conflict,end,hours,amount,lines\n"

pub const sample = header + """
  Oban,2027-01-08T06:00:00Z,6,10
  Oban,2027-01-08T12:00:00Z,12,35
  Oban,2027-01-09T00:00:00Z,24,60
  Oban,2027-01-09T06:00:00Z,6,M
  Oban,2027-01-09T07:00:00Z,1,2
  Leeds,2027-01-08T06:00:00Z,6,0
  Leeds,2027-01-08T12:00:00Z,12,T
  Leeds,2027-01-08T18:00:00Z,6,8
  Leeds,2027-01-09T00:00:00Z,12,8
  """

pub const sample_feed = feed_header + """
  Leeds,2027-01-08T00:00:00Z,2027-01-08T06:00:00Z,exact,0,0,0,6h@2027-01-08T06:00:00Z=0,
  Leeds,2027-01-08T06:00:00Z,2027-01-08T12:00:00Z,exact,T,T,T,6h@2027-01-08T06:00:00Z=0 12h@2027-01-08T12:00:00Z=T,
  Leeds,2027-01-08T12:00:00Z,2027-01-08T18:00:00Z,exact,8,8,8,6h@2027-01-08T18:00:00Z=8,
  Leeds,2027-01-08T18:00:00Z,2027-01-09T00:00:00Z,dry_or_trace,,0,T,6h@2027-01-08T18:00:00Z=8 12h@2027-01-09T00:00:00Z=8,
  Oban,2027-01-08T00:00:00Z,2027-01-08T06:00:00Z,exact,10,10,10,6h@2027-01-08T06:00:00Z=10,
  Oban,2027-01-08T06:00:00Z,2027-01-08T12:00:00Z,exact,25,25,25,6h@2027-01-08T06:00:00Z=10 12h@2027-01-08T12:00:00Z=35,
  Oban,2027-01-08T12:00:00Z,2027-01-08T18:00:00Z,range,,0,25,12h@2027-01-08T12:00:00Z=35 24h@2027-01-09T00:00:00Z=60,
  Oban,2027-01-08T18:00:00Z,2027-01-09T00:00:00Z,range,,0,25,12h@2027-01-08T12:00:00Z=35 24h@2027-01-09T00:00:00Z=60,
  Oban,2027-01-09T00:00:00Z,2027-01-09T06:00:00Z,unknown,,0,,,
  Oban,2027-01-09T06:00:00Z,2027-01-09T12:00:00Z,at_least,,2,,1h@2027-01-09T07:00:00Z=2,

  """

pub const contradictory = header + """
  Oban,2027-01-08T06:00:00Z,6,40
  Oban,2027-01-08T12:00:00Z,12,35
  Oban,2027-01-08T18:00:00Z,6,2
  Oban,2027-01-08T06:00:00Z,6,40
  Leeds,2027-01-08T06:00:00Z,6,1
  """

pub const contradictory_feed = feed_header + """
  Leeds,2027-01-08T00:00:00Z,2027-01-08T06:00:00Z,exact,1,1,1,6h@2027-01-08T06:00:00Z=1,
  Oban,2027-01-08T00:00:00Z,2027-01-08T06:00:00Z,unknown,,0,,,1
  Oban,2027-01-08T06:00:00Z,2027-01-08T12:00:00Z,unknown,,0,,,1
  Oban,2027-01-08T12:00:00Z,2027-01-08T18:00:00Z,exact,2,2,2,6h@2027-01-08T18:00:00Z=2,

  """

// The machine starts with the sample in a file named `in`.
pub fn with_tool(scene: fn()) {
  scenarios.run(main.main, autostart: false, files: [("in", sample)], scene)
}

pub fn refused(message: Str) -> CommandResult {
  CommandResult { exit_code: 2, stderr: "rainfeed: {message}\n" }
}

// Returns the feed, once it has passed the audit.
pub fn audited_feed(drawn: Run, is_honest: Bool) -> Text {
  outcome = run_command("{drawn.arguments()} --conflicts groups", input: drawn.input())
  conflicts = read_file("groups") else panic("the conflicts are saved")
  set_aside = audit.check_run(drawn, outcome.stdout, conflicts)
  if is_honest { expect set_aside == 0 }
  expect (outcome.exit_code, outcome.stderr)
    == if set_aside == 0 {
      (0, "")
    } else {
      (1, "rainfeed: {set_aside} contradictory reports were set aside\n")
    }

  outcome.stdout
}

// The rows of the feed and then of the conflicts.
pub fn rows_written(arguments: Str, reports: Str) -> List<List<Text>> {
  feed_text = run_command("{arguments} --conflicts groups", input: reports).stdout
  conflicts = read_file("groups") else panic("the conflicts are saved")
  csv.rows(feed_text, ',')[1..] + csv.rows(conflicts, ',')[1..]
}
