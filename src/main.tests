// These tests run the real main on a simulated machine.
import csv
import random
import server/scenarios {
  CommandResult, check_all_or_nothing, check_concurrent, read_file, run_command, start_command,
  write_file,
}
import ./audit { moment_in, value_in }
import ./command {
  audited_feed, conflicts_header, contradictory, contradictory_feed, feed_header, header,
  marked_header, refused, sample, sample_feed, with_tool,
}
import ./model
import ./rain { Precision }
import ./runs { Habit, Line, Run }
import ./samples

test "a feed with every status, from a file or from standard input" with scenarios {
  with_tool(() => {
    expect run_command("in --period 6h") == CommandResult { stdout: sample_feed }
    expect run_command("-p 6h", input: sample) == CommandResult { stdout: sample_feed }
    expect run_command("- -p 6h", input: header) == CommandResult { stdout: feed_header }
  })
}

test "reports from outside --from and --to still count" with scenarios {
  with_tool(() => {
    expect run_command(
      "in -p 12h --from 2027-01-08T13:00:00+01:00 --to 2027-01-09T00:00:00Z"
    ).stdout == feed_header + """
      Leeds,2027-01-08T12:00:00Z,2027-01-09T00:00:00Z,exact,8,8,8,12h@2027-01-09T00:00:00Z=8,
      Oban,2027-01-08T12:00:00Z,2027-01-09T00:00:00Z,exact,25,25,25,12h@2027-01-08T12:00:00Z=35 24h@2027-01-09T00:00:00Z=60,

      """
  })
}

test "reports that end between the hours only bound an hour" with scenarios {
  rows = "a,2027-01-08T00:53:00Z,1,3\na,2027-01-08T01:53:00Z,1,4\n"
  with_tool(() => {
    expect run_command("-p 1h", input: header + rows).stdout.lines()[2]
      == "a,2027-01-08T00:00:00Z,2027-01-08T01:00:00Z,range,,0,7,1h@2027-01-08T00:53:00Z=3 1h@2027-01-08T01:53:00Z=4,"
  })
}

test "a conflict is named, and the rest of the feed is still written" with scenarios {
  with_tool(() => {
    expect run_command("-p 6h", input: contradictory) == CommandResult {
      exit_code: 1,
      stdout: contradictory_feed,
      stderr: """
        rainfeed: Oban, conflict 1: 6h@2027-01-08T06:00:00Z=40 (lines 2 5), 12h@2027-01-08T12:00:00Z=35 (line 3)
        rainfeed: 2 contradictory reports were set aside

        """,
    }
  })
}

test "every conflict is listed, with numbers that start again for each station" with scenarios {
  rows = """
    b,2027-01-08T01:00:00Z,1,T
    b,2027-01-08T01:00:00Z,1,0
    a,2027-01-09T01:00:00Z,1,3
    a,2027-01-09T01:00:00Z,1,4
    a,2027-01-08T01:00:00Z,1,1
    a,2027-01-08T01:00:00Z,1,2
    """
  with_tool(() => {
    expect run_command("-p 24h", input: header + rows).stderr == """
      rainfeed: a, conflict 1: 1h@2027-01-08T01:00:00Z=1 (line 6), 1h@2027-01-08T01:00:00Z=2 (line 7)
      rainfeed: a, conflict 2: 1h@2027-01-09T01:00:00Z=3 (line 4), 1h@2027-01-09T01:00:00Z=4 (line 5)
      rainfeed: b, conflict 1: 1h@2027-01-08T01:00:00Z=0 (line 3), 1h@2027-01-08T01:00:00Z=T (line 2)
      rainfeed: 6 contradictory reports were set aside

      """
  })
}

test "of any other option that's repeated, the last wins" with scenarios {
  with_tool(() => {
    expect run_command("in -p 1h -p 6h -o first -o last") == CommandResult {}
    expect read_file("first") is none and read_file("last") == sample_feed
  })
}

test "a byte-order mark or a no-break space doesn't make a second station" with scenarios {
  reports = marked_header + """
    Oban,2027-01-08T06:00:00Z,6,100,
    Oban \u{a0},2027-01-08T12:00:00Z,12,35,
    Leeds,2027-01-08T06:00:00Z,6,10,
    Leeds,2027-01-08T12:00:00Z,12,35,
    \u{feff}Oban,2027-01-08T06:00:00Z,6,10,yes
    """
  expected = feed_header + """
    Leeds,2027-01-08T00:00:00Z,2027-01-08T06:00:00Z,exact,10,10,10,6h@2027-01-08T06:00:00Z~10,
    Leeds,2027-01-08T06:00:00Z,2027-01-08T12:00:00Z,range,,24,26,6h@2027-01-08T06:00:00Z~10 12h@2027-01-08T12:00:00Z~35,
    Oban,2027-01-08T00:00:00Z,2027-01-08T06:00:00Z,exact,10,10,10,6h@2027-01-08T06:00:00Z=10,
    Oban,2027-01-08T06:00:00Z,2027-01-08T12:00:00Z,exact,25,25,25,6h@2027-01-08T06:00:00Z=10 12h@2027-01-08T12:00:00Z=35,

    """
  with_tool(() => {
    write_file("list.csv", "station\nLeeds\u{a0}\n")
    expect run_command("-p 6h --rounded-stations list.csv", input: reports)
      == CommandResult { stdout: expected }
  })
}

test "a name with nothing else is blank" with scenarios {
  reports = marked_header + """
    Oban,2027-01-08T06:00:00Z,6,10,
    \u{feff} \u{a0},2027-01-08T12:00:00Z,6,4,
    """
  with_tool(() => {
    expect run_command("-p 6h", input: reports) == refused("line 3: the station is blank")
  })
}

test "the feed and the conflicts can be saved, and a clean run clears old conflicts"
    with scenarios {
  with_tool(() => {
    expect run_command("-p 6h -o feed --conflicts groups", input: contradictory) == CommandResult {
      exit_code: 1,
      stderr: "rainfeed: 2 contradictory reports were set aside\n",
    }

    expect read_file("feed") == contradictory_feed
    expect read_file("groups")
      == conflicts_header
        + "Oban,1,2027-01-08T06:00:00Z,6,40,2 5\nOban,1,2027-01-08T12:00:00Z,12,35,3\n"

    expect run_command("in -p 6h -o feed --conflicts groups") == CommandResult {}
    expect read_file("feed") == sample_feed
    expect read_file("groups") == conflicts_header
  })
}

test "no output overwrites the input or the other output" with scenarios {
  with_tool(() => {
    expect run_command("in -p 6h -o ./in") == refused("--out would overwrite the input")
    expect run_command("in -p 6h --conflicts in")
      == refused("--conflicts would overwrite the input")
    expect run_command("in -p 6h -o new --conflicts ./new")
      == refused("--out and --conflicts are the same file")
    expect read_file("in") == sample
    expect read_file("new") is none
  })
}

test "a run that fails leaves the published feed alone" with scenarios {
  with_tool(() => {
    write_file("feed", "published")
    expect run_command("-p 6h -o feed", input: "nonsense").exit_code == 2
    expect run_command("in -p 6h -o feed --conflicts nowhere/groups").exit_code == 3
    expect run_command("in -p 6h -o nowhere/feed").exit_code == 3
    expect read_file("feed") == "published"
  })
}

test "whatever fails, a saved feed is the old one or the new one" with scenarios {
  with_tool(() => {
    write_file("feed", "published")
    check_all_or_nothing("in -p 6h -o feed")
  })
}

test "two runs at once leave one run's whole feed" with scenarios {
  with_tool(() => check_concurrent("in -p 6h -o feed", "in -p 12h -o feed"))
}

fn rows_of(station: Str, reports: [rain.Report]) -> List<Text> {
  reports.map(
    report => "{station},{rain.timestamp(report.window.end)},{report.hours()},{report.amount}\n"
  )
}

fn feed_of(rows: [Text], length: Duration) -> Text {
  var text = List<u8>()
  Feed(input.read_stations(header + rows.join("")), Schedule { length }, :only(Set()))
    .write(row => text.extend(row))
  text.utf8_lossy()
}

test "order, repeats and other stations don't change a station's periods" (seed: u32) {
  var rng = random.new(seed)

  // Mixing two different weathers gives the station conflicts.
  rows = rows_of("a", model.long_record(seed, 60).1 + model.long_record(seed +% 1, 12).1)
  var mixed = rows + rows.first_items(5) + rows_of("b", model.long_record(seed +% 2, 70).1)
  rng.shuffle(edit mixed)
  expect feed_of(mixed, 6h).lines().filter(line => not line.starts_with("b,"))
    == feed_of(rows, 6h).lines()
}

test "a week of the largest hourly totals adds up exactly, and cites every one" {
  reports = List.filled_by(168, hour => samples.total(hour, hour + 1, 4_294_967_295))
  [row] =
    audit.read_rows(feed_of(rows_of("a", reports), 168h), :whole) else panic("there's one period")
  expect row.amount == 168 * 4_294_967_295
  expect row.cited == reports
}

test "each row of the feed holds the weather that was reported" (seed: u32) {
  (hourly, reports) = model.long_record(seed, 72)
  for length in [1, 4, 6, 24, 36] {
    for row in csv.rows(feed_of(rows_of("a", reports), 1h * length), ',')[1..] {
      [_, start, end, status, amount, least, most, _, conflicts] =
        row else panic("a row has nine cells")
      window = rain.Window { start: moment_in(start), end: moment_in(end) }
      fell = model.observed(hourly, window)
      expect value_in(least) <= fell and (most == "" or fell <= value_in(most))
      expect (status == "exact") == (least == most)
      expect amount == if least == most { least } else { "" }
      expect conflicts == ""
    }
  }
}

test "honest reports at any minutes give the narrowest bounds, on any schedule" (
  seed: u32,
  habit: Habit,
) with scenarios {
  drawn = Run.draw(seed, habit, errors_in_hundred: 0, precision: each(Precision.all))
  with_tool(() => {
    for row in audit.read_rows(audited_feed(drawn, is_honest: true), drawn.precision) {
      fell = runs.fell(drawn.weather[row.station], row.window, drawn.precision)
      expect row.least <= fell <= (row.most else fell)
    }
  })
}

test "with wrong reports too, the feed and the conflicts account for the whole input" (
  seed: u32,
  habit: Habit,
) with scenarios {
  drawn = Run.draw(
    seed,
    habit,
    errors_in_hundred: [2, 5, 15, 50][Int(seed) % 4],
    precision: each(Precision.all),
  )
  with_tool(() => { _ = audited_feed(drawn, is_honest: false) })
}

test "a station with hundreds of totals at once passes the audit too" (seed: u32) with scenarios {
  precision = each(Precision.all)
  (showers, reports) = runs.crowded_record(seed, precision)
  drawn = Run {
    precision,
    weather: Map.of_pairs([("a", showers)]),
    lines: reports.map(report => Line {
      station: "a",
      window: report.window,
      amount: report.amount,
    }),
    length: 1m * [200, 360, 427][Int(seed) % 3],
    from: none,
    to: none,
  }

  with_tool(() => { _ = audited_feed(drawn, is_honest: true) })
}

test "the drawn runs reach every status, subtraction between the hours, and conflicts"
    with scenarios {
  precision = each(Precision.all)
  with_tool(() => {
    var rows = List<audit.Row>()
    for seed in 0..60 {
      drawn = Run.draw(u32(seed), :sparse, 5, precision)
      rows.append(audit.read_rows(audited_feed(drawn, is_honest: false), precision))
    }

    expect Set.of(rows.map(row => row.status)).size == 5
    expect rows.any(row => row.amount == 0)
    expect rows.any(row => row.conflict_numbers.size > 1)
    expect rows.any(
      row => row.status == "exact"
        and row.least > 0
        and row.cited.size > 1
        and row.window.start.round_down(1h) != row.window.start
    )
  })
}

test "bad input or options are refused before anything is written" with scenarios {
  with_tool(() => {
    expect run_command("x -p 6h") == refused("\"x\": no such file or folder")
    expect run_command("-p 6h", input: [0xff]) == refused("the input isn't UTF-8")
    expect run_command("-p 6h", input: sample + "\na,2027-01-08T06:00:00Z,6,-1")
      == refused("line 11: the amount can't be negative")
    expect run_command("-p 24h", input: sample + "\nz,9999-12-31T06:00:00Z,6,1")
      == refused("the periods of station z reach outside the years 0 to 9999")
    expect run_command("in -p 6h --from 2027-01-08T06:00:00Z --to 2027-01-08T06:00:00Z")
      == refused("--to must be later than --from")
    expect run_command("in -p 6h --from 2027-01-08T06:00:00Z --to 2027-01-08T13:00:00Z")
      == refused("--to must be a whole number of periods after --from")
    for arguments in ["in", "in -p 0h", "in -p 6", "in -p 6h --from noon"] {
      outcome = run_command(arguments)
      expect outcome.exit_code == 2 and outcome.stdout == ""
    }
  })
}

test "a reader that goes away ends the tool with 141" with scenarios {
  with_tool(() => {
    process = start_command("in -p 6h")
    process.close_output()
    expect process.wait_for_exit(1m) == 141
  })
}
