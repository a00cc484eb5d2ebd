// Corrections and withdrawals, in examples and then in drawn runs.
import server/scenarios { CommandResult, run_command, write_file }
import ./command { audited_feed, feed_header, marked_header, refused, with_tool }
import ./model
import ./rain { Precision }
import ./runs { Line, Run }

fn corrected_run(seed: u32, precision: Precision) -> Run {
  var drawn = Run.draw(seed, :sparse, errors_in_hundred: 15, precision)
  drawn.add_corrections(seed +% 1)
  drawn
}

test "a correction replaces a wrong total" with scenarios {
  reports = marked_header + """
    Oban,2027-01-08T06:00:00Z,6,100,
    Oban,2027-01-08T12:00:00Z,12,35,no
    Oban,2027-01-08T06:00:00Z,6,10,yes
    """
  expected = feed_header + """
    Oban,2027-01-08T00:00:00Z,2027-01-08T06:00:00Z,exact,10,10,10,6h@2027-01-08T06:00:00Z=10,
    Oban,2027-01-08T06:00:00Z,2027-01-08T12:00:00Z,exact,25,25,25,6h@2027-01-08T06:00:00Z=10 12h@2027-01-08T12:00:00Z=35,

    """
  with_tool(() => {
    expect run_command("-p 6h", input: reports) == CommandResult { stdout: expected }
  })
}

test "a correction is for one station's hours, in whatever offset" with scenarios {
  reports = """
    correction,station,end,hours,amount
    ,Oban,2027-01-08T12:00:00Z,6,7
    ,Oban,2027-01-08T12:00:00Z,12,35
    ,Leeds,2027-01-08T12:00:00Z,6,7
     yes ,Oban,2027-01-08T13:00:00+01:00,6,20
    """
  expected = feed_header + """
    Leeds,2027-01-08T06:00:00Z,2027-01-08T12:00:00Z,exact,7,7,7,6h@2027-01-08T12:00:00Z=7,
    Oban,2027-01-08T00:00:00Z,2027-01-08T06:00:00Z,exact,15,15,15,12h@2027-01-08T12:00:00Z=35 6h@2027-01-08T12:00:00Z=20,
    Oban,2027-01-08T06:00:00Z,2027-01-08T12:00:00Z,exact,20,20,20,6h@2027-01-08T12:00:00Z=20,

    """
  with_tool(() => {
    write_file("reports.csv", reports)
    expect run_command("reports.csv -p 6h") == CommandResult { stdout: expected }
  })
}

test "a correction replaces several amounts, a missing report or nothing" with scenarios {
  reports = marked_header + """
    Leeds,2027-01-08T06:00:00Z,6,0,
    Leeds,2027-01-08T06:00:00Z,6,3,
    Leeds,2027-01-08T12:00:00Z,6,M,
    Leeds,2027-01-08T06:00:00Z,6,T,yes
    Leeds,2027-01-08T12:00:00Z,6,0,yes
    Leeds,2027-01-08T18:00:00Z,6,9,yes
    """
  expected = feed_header + """
    Leeds,2027-01-08T00:00:00Z,2027-01-08T06:00:00Z,exact,T,T,T,6h@2027-01-08T06:00:00Z=T,
    Leeds,2027-01-08T06:00:00Z,2027-01-08T12:00:00Z,exact,0,0,0,6h@2027-01-08T12:00:00Z=0,
    Leeds,2027-01-08T12:00:00Z,2027-01-08T18:00:00Z,exact,9,9,9,6h@2027-01-08T18:00:00Z=9,

    """
  with_tool(() => {
    expect run_command("-p 6h", input: reports) == CommandResult { stdout: expected }
  })
}

test "two corrections with different amounts conflict" with scenarios {
  reports = marked_header + """
    Oban,2027-01-08T06:00:00Z,6,100,
    Oban,2027-01-08T06:00:00Z,6,10,yes
    Oban,2027-01-08T06:00:00Z,6,12,yes
    Oban,2027-01-08T12:00:00Z,6,4,yes
    Oban,2027-01-08T12:00:00Z,6,40,
    """
  expected = feed_header + """
    Oban,2027-01-08T00:00:00Z,2027-01-08T06:00:00Z,unknown,,0,,,1
    Oban,2027-01-08T06:00:00Z,2027-01-08T12:00:00Z,exact,4,4,4,6h@2027-01-08T12:00:00Z=4,

    """
  with_tool(() => {
    expect run_command("-p 6h", input: reports) == CommandResult {
      exit_code: 1,
      stdout: expected,
      stderr: """
        rainfeed: Oban, conflict 1: 6h@2027-01-08T06:00:00Z=10 (line 3), 6h@2027-01-08T06:00:00Z=12 (line 4)
        rainfeed: 2 contradictory reports were set aside

        """,
    }
  })
}

test "a wrong correction is set aside, and what it replaced doesn't come back" with scenarios {
  reports = marked_header + """
    Oban,2027-01-08T06:00:00Z,6,10,
    Oban,2027-01-08T12:00:00Z,12,35,
    Oban,2027-01-08T06:00:00Z,6,50,yes
    """
  expected = feed_header + """
    Oban,2027-01-08T00:00:00Z,2027-01-08T06:00:00Z,unknown,,0,,,1
    Oban,2027-01-08T06:00:00Z,2027-01-08T12:00:00Z,unknown,,0,,,1

    """
  with_tool(() => {
    expect run_command("-p 6h", input: reports) == CommandResult {
      exit_code: 1,
      stdout: expected,
      stderr: """
        rainfeed: Oban, conflict 1: 6h@2027-01-08T06:00:00Z=50 (line 4), 12h@2027-01-08T12:00:00Z=35 (line 3)
        rainfeed: 2 contradictory reports were set aside

        """,
    }
  })
}

test "a station that rounds can correct a total too" with scenarios {
  reports = marked_header + """
    Oban,2027-01-08T06:00:00Z,6,10,
    Oban,2027-01-08T12:00:00Z,12,3,
    Oban,2027-01-08T12:00:00Z,12,35,yes
    """
  expected = feed_header + """
    Oban,2027-01-08T00:00:00Z,2027-01-08T06:00:00Z,exact,10,10,10,6h@2027-01-08T06:00:00Z~10,
    Oban,2027-01-08T06:00:00Z,2027-01-08T12:00:00Z,range,,24,26,6h@2027-01-08T06:00:00Z~10 12h@2027-01-08T12:00:00Z~35,

    """
  with_tool(() => {
    expect run_command("-p 6h --rounded", input: reports) == CommandResult { stdout: expected }
  })
}

test "a correction with no amount withdraws the total" with scenarios {
  reports = marked_header + """
    Oban,2027-01-08T06:00:00Z,6,100,
    Oban,2027-01-08T12:00:00Z,12,35,
    Oban,2027-01-08T18:00:00Z,6,4,
    Oban,2027-01-08T06:00:00Z,6,M,yes
    Oban,2027-01-08T18:00:00Z,6,,yes
    """
  expected = feed_header + """
    Oban,2027-01-08T00:00:00Z,2027-01-08T06:00:00Z,range,,0,35,12h@2027-01-08T12:00:00Z=35,
    Oban,2027-01-08T06:00:00Z,2027-01-08T12:00:00Z,range,,0,35,12h@2027-01-08T12:00:00Z=35,
    Oban,2027-01-08T12:00:00Z,2027-01-08T18:00:00Z,unknown,,0,,,

    """
  with_tool(() => {
    expect run_command("-p 6h", input: reports) == CommandResult { stdout: expected }
  })
}

test "a corrected total can be withdrawn" with scenarios {
  reports = marked_header + """
    Oban,2027-01-08T06:00:00Z,6,100,
    Oban,2027-01-08T06:00:00Z,6,10,yes
    Oban,2027-01-08T06:00:00Z,6,M,yes
    """
  expected = feed_header + "Oban,2027-01-08T00:00:00Z,2027-01-08T06:00:00Z,unknown,,0,,,\n"
  with_tool(() => {
    expect run_command("-p 6h", input: reports) == CommandResult { stdout: expected }
  })
}

test "a withdrawal replaces the corrections below it, but only for its own hours" with scenarios {
  reports = marked_header + """
    Oban,2027-01-08T07:00:00+01:00,6,,yes
    Oban,2027-01-08T06:00:00Z,6,10,yes
    Oban,2027-01-08T06:00:00Z,6,12,yes
    Oban,2027-01-08T12:00:00Z,12,35,
    Leeds,2027-01-08T06:00:00Z,6,10,yes
    Leeds,2027-01-08T06:00:00Z,6,M,no
    Leeds,2027-01-08T06:00:00Z,1,M,yes
    """
  expected = feed_header + """
    Leeds,2027-01-08T00:00:00Z,2027-01-08T06:00:00Z,exact,10,10,10,6h@2027-01-08T06:00:00Z=10,
    Oban,2027-01-08T00:00:00Z,2027-01-08T06:00:00Z,range,,0,35,12h@2027-01-08T12:00:00Z=35,
    Oban,2027-01-08T06:00:00Z,2027-01-08T12:00:00Z,range,,0,35,12h@2027-01-08T12:00:00Z=35,

    """
  with_tool(() => {
    expect run_command("-p 6h", input: reports) == CommandResult { stdout: expected }
  })
}

test "a bad correction cell is refused, and so is a bad line that was replaced" with scenarios {
  bad_cell = marked_header + """
    Oban,2027-01-08T06:00:00Z,6,100,
    Oban,2027-01-08T06:00:00Z,6,10,Yes
    """
  bad_amount = marked_header + """
    Oban,2027-01-08T06:00:00Z,6,-10,
    Oban,2027-01-08T06:00:00Z,6,10,yes
    """
  with_tool(() => {
    expect run_command("-p 6h", input: bad_cell)
      == refused("line 3: the correction must be yes, no or empty")
    expect run_command("-p 6h", input: bad_amount)
      == refused("line 2: the amount can't be negative")
  })
}

test "a header that spells correction with capitals is refused" with scenarios {
  reports = """
    station,end,hours,amount,Correction
    Oban,2027-01-08T06:00:00Z,6,100,
    Oban,2027-01-08T06:00:00Z,6,M,yes
    """
  with_tool(() => {
    expect run_command("-p 6h", input: reports)
      == refused("the header's \"Correction\" must be spelled correction, with no capitals")
  })
}

test "with corrections too, the output accounts for just the lines that weren't replaced" (
  seed: u32,
) with scenarios {
  drawn = corrected_run(seed, each(Precision.all))
  with_tool(() => { _ = audited_feed(drawn, is_honest: false) })
}

test "once every wrong total has been corrected, nothing is set aside" (seed: u32) with scenarios {
  var drawn = Run.draw(seed, :sparse, errors_in_hundred: 50, precision: each(Precision.all))
  for line in copy drawn.lines {
    amount = model.amount_of(runs.fell(drawn.weather[line.station], line.window, drawn.precision))
    if line.amount != amount {
      drawn.lines.push(Line { ..line, amount, is_correction: true })
    }
  }

  with_tool(() => { _ = audited_feed(drawn, is_honest: true) })
}

test "an amount that's been replaced has no effect" (seed: u32, amount: u32?) with scenarios {
  drawn = corrected_run(seed, each(Precision.all))
  var changed = copy drawn
  for edit line in changed.lines {
    if drawn.replaces(line) {
      line.amount = amount.map(tenths => rain.Amount.of_tenths(tenths))
    }
  }

  with_tool(() => {
    expect run_command(drawn.arguments(), input: changed.input())
      == run_command(drawn.arguments(), input: drawn.input())
  })
}

test "corrections give the feed that deleting by hand does, whatever the order and repeats" (
  seed: u32,
) with scenarios {
  drawn = corrected_run(seed, each(Precision.all))
  kept = drawn.lines.filter(line => not drawn.replaces(line))
  by_hand = Run { ..drawn, lines: kept.map(line => Line { ..line, is_correction: false }) }
  mixed = Run { ..drawn, lines: drawn.lines.reversed() + drawn.lines.last_items(20) }
  with_tool(() => {
    expected = run_command(drawn.arguments(), input: by_hand.input())
    for variant in [drawn, mixed] {
      outcome = run_command(drawn.arguments(), input: variant.input())
      expect (outcome.exit_code, outcome.stdout) == (expected.exit_code, expected.stdout)
    }
  })
}

test "a correction column with no corrections changes nothing" (seed: u32) with scenarios {
  drawn = Run.draw(seed, :sparse, errors_in_hundred: 15, precision: each(Precision.all))
  with_tool(() => {
    expect run_command(drawn.arguments(), input: drawn.input(force_column: true))
      == run_command(drawn.arguments(), input: drawn.input())
  })
}
