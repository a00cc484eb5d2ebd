// The feed's bounds, periods and conflicts, at stations that don't round.
import random
import server/scenarios { CommandResult, run_command }
import ./audit
import ./command {
  contradictory, contradictory_feed, feed_header, header, sample, sample_feed, with_tool,
}
import ./input
import ./model
import ./samples

fn rows_of(station: Str, reports: [rain.Report]) -> List<Text> {
  reports.map(
    report => "{station},{rain.timestamp(report.window.end)},{report.hours()},{report.amount}\n"
  )
}

fn feed_of(rows: [Text], length: Duration) -> Text {
  var text = List<u8>()
  Feed(input.read_stations(header + rows.join("")), Schedule { length }, :only(Set()))
    .write(row => text.extend(row))
  text.utf8_lossy()
}

test "a feed with every status, from a file or from standard input" with scenarios {
  with_tool(() => {
    expect run_command("in --period 6h") == CommandResult { stdout: sample_feed }
    expect run_command("-p 6h", input: sample) == CommandResult { stdout: sample_feed }
    expect run_command("- -p 6h", input: header) == CommandResult { stdout: feed_header }
  })
}

test "a trace is told from dry weather only where the reports settle it" with scenarios {
  reports = header + """
    Leeds,2027-01-08T06:00:00Z,6,0
    Leeds,2027-01-08T12:00:00Z,12,T
    Leeds,2027-01-08T18:00:00Z,6,8
    Leeds,2027-01-09T00:00:00Z,12,8
    Leeds,2027-01-09T01:00:00Z,1,2
    """
  expected = feed_header + """
    Leeds,2027-01-08T00:00:00Z,2027-01-08T06:00:00Z,exact,0,0,0,6h@2027-01-08T06:00:00Z=0,
    Leeds,2027-01-08T06:00:00Z,2027-01-08T12:00:00Z,exact,T,T,T,6h@2027-01-08T06:00:00Z=0 12h@2027-01-08T12:00:00Z=T,
    Leeds,2027-01-08T12:00:00Z,2027-01-08T18:00:00Z,exact,8,8,8,6h@2027-01-08T18:00:00Z=8,
    Leeds,2027-01-08T18:00:00Z,2027-01-09T00:00:00Z,dry_or_trace,,0,T,6h@2027-01-08T18:00:00Z=8 12h@2027-01-09T00:00:00Z=8,
    Leeds,2027-01-09T00:00:00Z,2027-01-09T06:00:00Z,at_least,,2,,1h@2027-01-09T01:00:00Z=2,

    """
  with_tool(() => {
    expect run_command("-p 6h", input: reports) == CommandResult { stdout: expected }
  })
}

test "reports that end between the hours only bound an hour" with scenarios {
  reports = header + """
    Wick,2027-01-08T00:53:00Z,1,3
    Wick,2027-01-08T01:53:00Z,1,4
    """
  expected = feed_header + """
    Wick,2027-01-07T23:00:00Z,2027-01-08T00:00:00Z,unknown,,0,,,
    Wick,2027-01-08T00:00:00Z,2027-01-08T01:00:00Z,range,,0,7,1h@2027-01-08T00:53:00Z=3 1h@2027-01-08T01:53:00Z=4,
    Wick,2027-01-08T01:00:00Z,2027-01-08T02:00:00Z,unknown,,0,,,

    """
  with_tool(() => {
    expect run_command("-p 1h", input: reports) == CommandResult { stdout: expected }
  })
}

test "a week of the largest hourly totals adds up exactly, and cites every one" {
  reports = List.filled_by(168, hour => samples.total(hour, hour + 1, 4_294_967_295))
  [row] =
    audit.read_rows(feed_of(rows_of("a", reports), 168h), :whole) else panic("there's one period")
  expect row.amount == 168 * 4_294_967_295
  expect row.cited == reports
}

test "a station that renews its total every ten minutes cites only the few that it needs"
    with scenarios {
  reports = List.filled_by(144, index => {
    "A,2027-01-09T{(index / 6).zero_pad(2)}:{index % 6}0:00Z,24,{index}\n"
  })

  expected = feed_header + """
    A,2027-01-09T00:00:00Z,2027-01-09T06:00:00Z,exact,36,36,36,24h@2027-01-09T00:00:00Z=0 24h@2027-01-09T06:00:00Z=36,
    A,2027-01-09T06:00:00Z,2027-01-09T12:00:00Z,exact,36,36,36,24h@2027-01-09T00:00:00Z=0 24h@2027-01-09T06:00:00Z=36 24h@2027-01-09T12:00:00Z=72,

    """
  command = "-p 6h --from 2027-01-09T00:00:00Z --to 2027-01-09T12:00:00Z"
  with_tool(() => {
    expect run_command(command, input: header + reports.join(""))
      == CommandResult { stdout: expected }
  })
}

test "each row of the feed holds the weather that was reported" (seed: u32) {
  (hourly, reports) = model.long_record(seed, 72)
  for length in [1, 4, 6, 24, 36] {
    for row in audit.read_rows(feed_of(rows_of("a", reports), 1h * length), :whole) {
      fell = model.observed(hourly, row.window)
      expect row.least <= fell <= (row.most else fell)
      expect (row.status == "exact") == (row.most == row.least)
      expect row.amount == if row.most == row.least { row.most } else { none }
      expect row.conflict_numbers.is_empty()
    }
  }
}

test "reports from outside --from and --to still count" with scenarios {
  with_tool(() => {
    expect run_command(
      "in -p 12h --from 2027-01-08T13:00:00+01:00 --to 2027-01-09T00:00:00Z"
    ).stdout == feed_header + """
      Leeds,2027-01-08T12:00:00Z,2027-01-09T00:00:00Z,exact,8,8,8,12h@2027-01-09T00:00:00Z=8,
      Oban,2027-01-08T12:00:00Z,2027-01-09T00:00:00Z,exact,25,25,25,12h@2027-01-08T12:00:00Z=35 24h@2027-01-09T00:00:00Z=60,

      """
  })
}

test "--from sets when days start, and leaves out a station that ends by then" with scenarios {
  reports = header + """
    Oban,2027-01-08T09:00:00Z,24,3
    Oban,2027-01-09T09:00:00Z,24,50
    Oban,2027-01-09T21:00:00Z,12,8
    Oban,2027-01-10T09:00:00Z,12,T
    Leeds,2027-01-08T09:00:00Z,6,4
    """
  expected = feed_header + """
    Oban,2027-01-08T09:00:00Z,2027-01-09T09:00:00Z,exact,50,50,50,24h@2027-01-09T09:00:00Z=50,
    Oban,2027-01-09T09:00:00Z,2027-01-10T09:00:00Z,exact,8,8,8,12h@2027-01-09T21:00:00Z=8 12h@2027-01-10T09:00:00Z=T,

    """
  with_tool(() => {
    expect run_command("-p 1d --from 2027-01-08T09:00:00Z", input: reports)
      == CommandResult { stdout: expected }
  })
}

test "a conflict outside --from and --to is still listed" with scenarios {
  reports = header + """
    Oban,2027-01-08T06:00:00Z,6,10
    Oban,2027-01-08T12:00:00Z,12,35
    Oban,2027-01-09T01:00:00Z,1,3
    Oban,2027-01-09T01:00:00Z,1,4
    Oban,2027-01-09T01:00:00Z,1,3
    """
  expected = feed_header + """
    Oban,2027-01-08T06:00:00Z,2027-01-08T12:00:00Z,exact,25,25,25,6h@2027-01-08T06:00:00Z=10 12h@2027-01-08T12:00:00Z=35,

    """
  command = "-p 6h --from 2027-01-08T06:00:00Z --to 2027-01-08T12:00:00Z"
  with_tool(() => {
    expect run_command(command, input: reports) == CommandResult {
      exit_code: 1,
      stdout: expected,
      stderr: """
        rainfeed: Oban, conflict 1: 1h@2027-01-09T01:00:00Z=3 (lines 4 6), 1h@2027-01-09T01:00:00Z=4 (line 5)
        rainfeed: 2 contradictory reports were set aside

        """,
    }
  })
}

test "a conflict is named, and the rest of the feed is still written" with scenarios {
  with_tool(() => {
    expect run_command("-p 6h", input: contradictory) == CommandResult {
      exit_code: 1,
      stdout: contradictory_feed,
      stderr: """
        rainfeed: Oban, conflict 1: 6h@2027-01-08T06:00:00Z=40 (lines 2 5), 12h@2027-01-08T12:00:00Z=35 (line 3)
        rainfeed: 2 contradictory reports were set aside

        """,
    }
  })
}

test "none of three amounts for the same hours is published" with scenarios {
  reports = header + """
    Oban,2027-01-08T06:00:00Z,6,5
    Oban,2027-01-08T06:00:00Z,6,7
    Oban,2027-01-08T06:00:00Z,6,9
    Oban,2027-01-08T12:00:00Z,6,2
    """
  expected = feed_header + """
    Oban,2027-01-08T00:00:00Z,2027-01-08T06:00:00Z,unknown,,0,,,1 2
    Oban,2027-01-08T06:00:00Z,2027-01-08T12:00:00Z,exact,2,2,2,6h@2027-01-08T12:00:00Z=2,

    """
  with_tool(() => {
    expect run_command("-p 6h", input: reports) == CommandResult {
      exit_code: 1,
      stdout: expected,
      stderr: """
        rainfeed: Oban, conflict 1: 6h@2027-01-08T06:00:00Z=5 (line 2), 6h@2027-01-08T06:00:00Z=9 (line 4)
        rainfeed: Oban, conflict 2: 6h@2027-01-08T06:00:00Z=5 (line 2), 6h@2027-01-08T06:00:00Z=7 (line 3)
        rainfeed: 3 contradictory reports were set aside

        """,
    }
  })
}

test "every conflict is listed, with numbers that start again for each station" with scenarios {
  rows = """
    b,2027-01-08T01:00:00Z,1,T
    b,2027-01-08T01:00:00Z,1,0
    a,2027-01-09T01:00:00Z,1,3
    a,2027-01-09T01:00:00Z,1,4
    a,2027-01-08T01:00:00Z,1,1
    a,2027-01-08T01:00:00Z,1,2
    """
  with_tool(() => {
    expect run_command("-p 24h", input: header + rows).stderr == """
      rainfeed: a, conflict 1: 1h@2027-01-08T01:00:00Z=1 (line 6), 1h@2027-01-08T01:00:00Z=2 (line 7)
      rainfeed: a, conflict 2: 1h@2027-01-09T01:00:00Z=3 (line 4), 1h@2027-01-09T01:00:00Z=4 (line 5)
      rainfeed: b, conflict 1: 1h@2027-01-08T01:00:00Z=0 (line 3), 1h@2027-01-08T01:00:00Z=T (line 2)
      rainfeed: 6 contradictory reports were set aside

      """
  })
}

test "order, repeats and other stations don't change a station's periods" (seed: u32) {
  var rng = random.new(seed)

  // Mixing two different weathers gives the station conflicts.
  rows = rows_of("a", model.long_record(seed, 60).1 + model.long_record(seed +% 1, 12).1)
  var mixed = rows + rows.first_items(5) + rows_of("b", model.long_record(seed +% 2, 70).1)
  rng.shuffle(edit mixed)
  expect feed_of(mixed, 6h).lines().filter(line => not line.starts_with("b,"))
    == feed_of(rows, 6h).lines()
}
