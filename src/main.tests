// These tests run the real main on a simulated machine.
import server/scenarios { CommandResult, run_command, start_command }

const header = "station,end,hours,amount\n"
const feed_header = "station,start,end,status,amount,min,max,reports\n"

const sample = header + """
  Oban,2027-01-08T06:00:00Z,6,10
  Oban,2027-01-08T12:00:00Z,12,35
  Oban,2027-01-09T00:00:00Z,24,60
  Oban,2027-01-09T06:00:00Z,6,M
  Oban,2027-01-09T07:00:00Z,1,2
  Leeds,2027-01-08T06:00:00Z,6,0
  Leeds,2027-01-08T12:00:00Z,12,T
  Leeds,2027-01-08T18:00:00Z,6,8
  Leeds,2027-01-09T00:00:00Z,12,8
  """

const sample_feed = feed_header + """
  Leeds,2027-01-08T00:00:00Z,2027-01-08T06:00:00Z,exact,0,0,0,6h@2027-01-08T06:00:00Z=0
  Leeds,2027-01-08T06:00:00Z,2027-01-08T12:00:00Z,exact,T,T,T,6h@2027-01-08T06:00:00Z=0 12h@2027-01-08T12:00:00Z=T
  Leeds,2027-01-08T12:00:00Z,2027-01-08T18:00:00Z,exact,8,8,8,6h@2027-01-08T18:00:00Z=8
  Leeds,2027-01-08T18:00:00Z,2027-01-09T00:00:00Z,dry_or_trace,,0,T,6h@2027-01-08T18:00:00Z=8 12h@2027-01-09T00:00:00Z=8
  Oban,2027-01-08T00:00:00Z,2027-01-08T06:00:00Z,exact,10,10,10,6h@2027-01-08T06:00:00Z=10
  Oban,2027-01-08T06:00:00Z,2027-01-08T12:00:00Z,exact,25,25,25,6h@2027-01-08T06:00:00Z=10 12h@2027-01-08T12:00:00Z=35
  Oban,2027-01-08T12:00:00Z,2027-01-08T18:00:00Z,range,,0,25,12h@2027-01-08T12:00:00Z=35 24h@2027-01-09T00:00:00Z=60
  Oban,2027-01-08T18:00:00Z,2027-01-09T00:00:00Z,range,,0,25,12h@2027-01-08T12:00:00Z=35 24h@2027-01-09T00:00:00Z=60
  Oban,2027-01-09T00:00:00Z,2027-01-09T06:00:00Z,unknown,,0,,
  Oban,2027-01-09T06:00:00Z,2027-01-09T12:00:00Z,at_least,,2,,1h@2027-01-09T07:00:00Z=2

  """

fn with_tool(scene: fn()) {
  scenarios.run(main, autostart: false, files: [("in", sample)], scene)
}

fn refused(message: Str) -> CommandResult {
  CommandResult { exit_code: 2, stderr: "rainfeed: {message}\n" }
}

test "a feed with every status, from a file or from standard input" with scenarios {
  with_tool(() => {
    expect run_command("in --period 6h") == CommandResult { stdout: sample_feed }
    expect run_command("-p 6h", input: sample) == CommandResult { stdout: sample_feed }
    expect run_command("- -p 6h", input: header) == CommandResult { stdout: feed_header }
  })
}

test "reports from outside --from and --to still count" with scenarios {
  with_tool(() => {
    expect run_command(
      "in -p 12h --from 2027-01-08T13:00:00+01:00 --to 2027-01-09T00:00:00Z"
    ).stdout == feed_header + """
      Leeds,2027-01-08T12:00:00Z,2027-01-09T00:00:00Z,exact,8,8,8,12h@2027-01-09T00:00:00Z=8
      Oban,2027-01-08T12:00:00Z,2027-01-09T00:00:00Z,exact,25,25,25,12h@2027-01-08T12:00:00Z=35 24h@2027-01-09T00:00:00Z=60

      """
  })
}

test "reports that end between the hours only bound an hour" with scenarios {
  rows = "a,2027-01-08T00:53:00Z,1,3\na,2027-01-08T01:53:00Z,1,4\n"
  with_tool(() => {
    expect run_command("-p 1h", input: header + rows).stdout.lines()[2]
      == "a,2027-01-08T00:00:00Z,2027-01-08T01:00:00Z,range,,0,7,1h@2027-01-08T00:53:00Z=3 1h@2027-01-08T01:53:00Z=4"
  })
}

test "bad input or options are refused before anything is written" with scenarios {
  with_tool(() => {
    expect run_command("x -p 6h") == refused("\"x\": no such file or folder")
    expect run_command("-p 6h", input: [0xff]) == refused("the input isn't UTF-8")
    expect run_command("-p 6h", input: sample + "\na,2027-01-08T06:00:00Z,6,-1")
      == refused("line 11: the amount can't be negative")
    expect run_command("-p 24h", input: sample + "\nz,9999-12-31T06:00:00Z,6,1")
      == refused("the periods of station z reach outside the years 0 to 9999")
    expect run_command("in -p 6h --from 2027-01-08T06:00:00Z --to 2027-01-08T06:00:00Z")
      == refused("--to must be later than --from")
    expect run_command("in -p 6h --from 2027-01-08T06:00:00Z --to 2027-01-08T13:00:00Z")
      == refused("--to must be a whole number of periods after --from")
    for arguments in ["in", "in -p 0h", "in -p 6", "in -p 6h --from noon"] {
      outcome = run_command(arguments)
      expect outcome.exit_code == 2 and outcome.stdout == ""
    }
  })
}

test "a reader that goes away ends the tool with 141" with scenarios {
  with_tool(() => {
    process = start_command("in -p 6h")
    process.close_output()
    expect process.wait_for_exit(1m) == 141
  })
}
