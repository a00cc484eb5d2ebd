// The command's options, and what it reads and refuses. Its other tests are in feed.tests,
// rounding.tests, lists.tests, corrections.tests, saving.tests and drawn.tests.
import server/scenarios { CommandResult, read_file, run_command, start_command, write_file }
import ./command { feed_header, header, marked_header, refused, sample, sample_feed, with_tool }

test "of any other option that's repeated, the last wins" with scenarios {
  with_tool(() => {
    expect run_command("in -p 1h -p 6h -o first -o last") == CommandResult {}
    expect read_file("first") is none and read_file("last") == sample_feed
  })
}

test "a spreadsheet's file is read, and its stations are listed in byte order" with scenarios {
  lines = [
    "amount,note,hours,end,station",
    " 7 ,wet,6,2027-01-09T07:00:00+01:00,\"Ås, Norway\"",
    "T,,1,2027-01-09T06:00:00Z,alta",
    "M,,24,2027-01-09T06:00:00Z,Wick",
  ]
  expected = feed_header + """
    Wick,2027-01-07T00:00:00Z,2027-01-14T00:00:00Z,unknown,,0,,,
    alta,2027-01-07T00:00:00Z,2027-01-14T00:00:00Z,at_least,,T,,1h@2027-01-09T06:00:00Z=T,
    "Ås, Norway",2027-01-07T00:00:00Z,2027-01-14T00:00:00Z,at_least,,7,,6h@2027-01-09T06:00:00Z=7,

    """
  with_tool(() => {
    write_file("reports.csv", lines.join("\r\n"))
    expect run_command("reports.csv -p 1w") == CommandResult { stdout: expected }
  })
}

test "a byte-order mark or a no-break space doesn't make a second station" with scenarios {
  reports = marked_header + """
    Oban,2027-01-08T06:00:00Z,6,100,
    Oban \u{a0},2027-01-08T12:00:00Z,12,35,
    Leeds,2027-01-08T06:00:00Z,6,10,
    Leeds,2027-01-08T12:00:00Z,12,35,
    \u{feff}Oban,2027-01-08T06:00:00Z,6,10,yes
    """
  expected = feed_header + """
    Leeds,2027-01-08T00:00:00Z,2027-01-08T06:00:00Z,exact,10,10,10,6h@2027-01-08T06:00:00Z~10,
    Leeds,2027-01-08T06:00:00Z,2027-01-08T12:00:00Z,range,,24,26,6h@2027-01-08T06:00:00Z~10 12h@2027-01-08T12:00:00Z~35,
    Oban,2027-01-08T00:00:00Z,2027-01-08T06:00:00Z,exact,10,10,10,6h@2027-01-08T06:00:00Z=10,
    Oban,2027-01-08T06:00:00Z,2027-01-08T12:00:00Z,exact,25,25,25,6h@2027-01-08T06:00:00Z=10 12h@2027-01-08T12:00:00Z=35,

    """
  with_tool(() => {
    write_file("list.csv", "station\nLeeds\u{a0}\n")
    expect run_command("-p 6h --rounded-stations list.csv", input: reports)
      == CommandResult { stdout: expected }
  })
}

test "a name with nothing else is blank" with scenarios {
  reports = marked_header + """
    Oban,2027-01-08T06:00:00Z,6,10,
    \u{feff} \u{a0},2027-01-08T12:00:00Z,6,4,
    """
  with_tool(() => {
    expect run_command("-p 6h", input: reports) == refused("line 3: the station is blank")
  })
}

test "every bad line is named, and no feed is printed" with scenarios {
  reports = header + """
    Oban,2027-01-08T06:00:00Z,3,10
    Oban,2027-01-08T12:00:00Z,6,4
    Oban,2027-01-08T18:00:00Z,6,4294967296
    """
  with_tool(() => {
    expect run_command("-p 6h", input: reports) == CommandResult {
      exit_code: 2,
      stderr: """
        rainfeed: line 2: the hours must be 1, 6, 12 or 24
        rainfeed: line 4: the amount is too large

        """,
    }
  })
}

test "bad input or options are refused before anything is written" with scenarios {
  with_tool(() => {
    expect run_command("x -p 6h") == refused("\"x\": no such file or folder")
    expect run_command("-p 6h", input: [0xff]) == refused("the input isn't UTF-8")
    expect run_command("-p 6h", input: sample + "\na,2027-01-08T06:00:00Z,6,-1")
      == refused("line 11: the amount can't be negative")
    expect run_command("-p 24h", input: sample + "\nz,9999-12-31T06:00:00Z,6,1")
      == refused("the periods of station z reach outside the years 0 to 9999")
    expect run_command("in -p 6h --from 2027-01-08T06:00:00Z --to 2027-01-08T06:00:00Z")
      == refused("--to must be later than --from")
    expect run_command("in -p 6h --from 2027-01-08T06:00:00Z --to 2027-01-08T13:00:00Z")
      == refused("--to must be a whole number of periods after --from")
    for arguments in ["in", "in -p 0h", "in -p 6", "in -p 6h --from noon"] {
      outcome = run_command(arguments)
      expect outcome.exit_code == 2 and outcome.stdout == ""
    }
  })
}

test "a reader that goes away ends the tool with 141" with scenarios {
  with_tool(() => {
    process = start_command("in -p 6h")
    process.close_output()
    expect process.wait_for_exit(1m) == 141
  })
}
