// What --rounded does to the bounds and the conflicts. lists.tests has --rounded-stations.
import server/scenarios { CommandResult, run_command }
import ./command { feed_header, header, with_tool }

test "--rounded leaves room for rounding in a subtraction" with scenarios {
  reports = header + """
    Oban,2027-01-08T06:00:00Z,6,10
    Oban,2027-01-08T12:00:00Z,12,35
    Oban,2027-01-08T18:00:00Z,6,0
    Oban,2027-01-09T00:00:00Z,12,7
    Tiree,2027-01-08T06:00:00Z,6,35
    Tiree,2027-01-08T12:00:00Z,12,35
    Tiree,2027-01-08T18:00:00Z,6,35
    Tiree,2027-01-09T00:00:00Z,12,36
    Tiree,2027-01-09T12:00:00Z,12,T
    """
  expected = feed_header + """
    Oban,2027-01-08T00:00:00Z,2027-01-08T06:00:00Z,exact,10,10,10,6h@2027-01-08T06:00:00Z~10,
    Oban,2027-01-08T06:00:00Z,2027-01-08T12:00:00Z,range,,24,26,6h@2027-01-08T06:00:00Z~10 12h@2027-01-08T12:00:00Z~35,
    Oban,2027-01-08T12:00:00Z,2027-01-08T18:00:00Z,exact,0,0,0,6h@2027-01-08T18:00:00Z~0,
    Oban,2027-01-08T18:00:00Z,2027-01-09T00:00:00Z,exact,7,7,7,6h@2027-01-08T18:00:00Z~0 12h@2027-01-09T00:00:00Z~7,
    Tiree,2027-01-08T00:00:00Z,2027-01-08T06:00:00Z,exact,35,35,35,6h@2027-01-08T06:00:00Z~35,
    Tiree,2027-01-08T06:00:00Z,2027-01-08T12:00:00Z,range,,0,1,6h@2027-01-08T06:00:00Z~35 12h@2027-01-08T12:00:00Z~35,
    Tiree,2027-01-08T12:00:00Z,2027-01-08T18:00:00Z,exact,35,35,35,6h@2027-01-08T18:00:00Z~35,
    Tiree,2027-01-08T18:00:00Z,2027-01-09T00:00:00Z,range,,T,2,6h@2027-01-08T18:00:00Z~35 12h@2027-01-09T00:00:00Z~36,
    Tiree,2027-01-09T00:00:00Z,2027-01-09T06:00:00Z,dry_or_trace,,0,T,12h@2027-01-09T12:00:00Z~T,
    Tiree,2027-01-09T06:00:00Z,2027-01-09T12:00:00Z,dry_or_trace,,0,T,12h@2027-01-09T12:00:00Z~T,

    """
  with_tool(() => {
    expect run_command("-p 6h --rounded", input: reports) == CommandResult { stdout: expected }
  })
}

test "--rounded accepts totals that only disagree by their rounding" with scenarios {
  reports = header + """
    High,2027-01-08T06:00:00Z,6,10
    High,2027-01-08T12:00:00Z,6,10
    High,2027-01-08T12:00:00Z,12,21
    Low,2027-01-08T06:00:00Z,6,10
    Low,2027-01-08T12:00:00Z,6,10
    Low,2027-01-08T12:00:00Z,12,19
    Traces,2027-01-08T06:00:00Z,6,T
    Traces,2027-01-08T12:00:00Z,6,T
    Traces,2027-01-08T12:00:00Z,12,1
    """
  expected = feed_header + """
    High,2027-01-08T00:00:00Z,2027-01-08T12:00:00Z,exact,21,21,21,12h@2027-01-08T12:00:00Z~21,
    Low,2027-01-08T00:00:00Z,2027-01-08T12:00:00Z,exact,19,19,19,12h@2027-01-08T12:00:00Z~19,
    Traces,2027-01-08T00:00:00Z,2027-01-08T12:00:00Z,exact,1,1,1,12h@2027-01-08T12:00:00Z~1,

    """
  with_tool(() => {
    expect run_command("-p 12h --rounded", input: reports) == CommandResult { stdout: expected }
  })
}

test "--rounded rounds a sum once" with scenarios {
  reports = header + """
    Gap,2027-01-08T06:00:00Z,6,10
    Gap,2027-01-08T12:00:00Z,6,M
    Gap,2027-01-09T00:00:00Z,12,10
    Mixed,2027-01-08T06:00:00Z,6,10
    Mixed,2027-01-08T12:00:00Z,6,T
    Mixed,2027-01-08T18:00:00Z,6,0
    Mixed,2027-01-09T00:00:00Z,6,3
    Tens,2027-01-08T06:00:00Z,6,10
    Tens,2027-01-08T12:00:00Z,6,10
    Tens,2027-01-09T00:00:00Z,12,10
    """
  expected = feed_header + """
    Gap,2027-01-08T00:00:00Z,2027-01-09T00:00:00Z,at_least,,19,,6h@2027-01-08T06:00:00Z~10 12h@2027-01-09T00:00:00Z~10,
    Mixed,2027-01-08T00:00:00Z,2027-01-09T00:00:00Z,range,,12,14,6h@2027-01-08T06:00:00Z~10 6h@2027-01-08T12:00:00Z~T 6h@2027-01-08T18:00:00Z~0 6h@2027-01-09T00:00:00Z~3,
    Tens,2027-01-08T00:00:00Z,2027-01-09T00:00:00Z,range,,29,31,6h@2027-01-08T06:00:00Z~10 6h@2027-01-08T12:00:00Z~10 12h@2027-01-09T00:00:00Z~10,

    """
  with_tool(() => {
    expect run_command("-p 24h --rounded", input: reports) == CommandResult { stdout: expected }
  })
}

test "--rounded still sets aside totals that no rainfall fits" with scenarios {
  reports = header + """
    Far,2027-01-08T06:00:00Z,6,10
    Far,2027-01-08T12:00:00Z,6,10
    Far,2027-01-08T12:00:00Z,12,22
    Half,2027-01-08T06:00:00Z,6,10
    Half,2027-01-08T12:00:00Z,6,10
    Half,2027-01-09T00:00:00Z,12,10
    Half,2027-01-09T00:00:00Z,24,28
    Inside,2027-01-08T06:00:00Z,6,9
    Inside,2027-01-08T12:00:00Z,12,8
    Trace,2027-01-08T06:00:00Z,6,T
    Trace,2027-01-08T12:00:00Z,6,0
    Trace,2027-01-08T12:00:00Z,12,1
    Twice,2027-01-08T12:00:00Z,12,10
    Twice,2027-01-08T12:00:00Z,12,11
    """
  expected = feed_header + """
    Far,2027-01-08T00:00:00Z,2027-01-09T00:00:00Z,unknown,,0,,,1
    Half,2027-01-08T00:00:00Z,2027-01-09T00:00:00Z,unknown,,0,,,1
    Inside,2027-01-08T00:00:00Z,2027-01-09T00:00:00Z,unknown,,0,,,1
    Trace,2027-01-08T00:00:00Z,2027-01-09T00:00:00Z,unknown,,0,,,1
    Twice,2027-01-08T00:00:00Z,2027-01-09T00:00:00Z,unknown,,0,,,1

    """
  with_tool(() => {
    outcome = run_command("-p 24h --rounded", input: reports)
    expect outcome.exit_code == 1 and outcome.stdout == expected
    expect outcome.stderr.lines()[0]
      == "rainfeed: Far, conflict 1: 6h@2027-01-08T06:00:00Z~10 (line 2), 12h@2027-01-08T12:00:00Z~22 (line 4), 6h@2027-01-08T12:00:00Z~10 (line 3)"
  })
}
