// Whole runs, which runs.tests draws and audit.tests judges.
import server/scenarios
import ./audit
import ./command { audited_feed, with_tool }
import ./rain { Precision }
import ./runs { Habit, Line, Run }

test "honest reports at any minutes give the narrowest bounds, on any schedule" (
  seed: u32,
  habit: Habit,
) with scenarios {
  drawn = Run.draw(seed, habit, errors_in_hundred: 0, precision: each(Precision.all))
  with_tool(() => {
    for row in audit.read_rows(audited_feed(drawn, is_honest: true), drawn.precision) {
      fell = runs.fell(drawn.weather[row.station], row.window, drawn.precision)
      expect row.least <= fell <= (row.most else fell)
    }
  })
}

test "with wrong reports too, the feed and the conflicts account for the whole input" (
  seed: u32,
  habit: Habit,
) with scenarios {
  drawn = Run.draw(
    seed,
    habit,
    errors_in_hundred: [2, 5, 15, 50][Int(seed) % 4],
    precision: each(Precision.all),
  )
  with_tool(() => { _ = audited_feed(drawn, is_honest: false) })
}

test "a station with hundreds of totals at once passes the audit too" (seed: u32) with scenarios {
  precision = each(Precision.all)
  (showers, reports) = runs.crowded_record(seed, precision)
  drawn = Run {
    precision,
    weather: Map.of_pairs([("a", showers)]),
    lines: reports.map(report => Line {
      station: "a",
      window: report.window,
      amount: report.amount,
    }),
    length: 1m * [200, 360, 427][Int(seed) % 3],
    from: none,
    to: none,
  }

  with_tool(() => { _ = audited_feed(drawn, is_honest: true) })
}

test "the drawn runs reach every status, subtraction between the hours, and conflicts"
    with scenarios {
  precision = each(Precision.all)
  with_tool(() => {
    var rows = List<audit.Row>()
    for seed in 0..60 {
      drawn = Run.draw(u32(seed), :sparse, 5, precision)
      rows.append(audit.read_rows(audited_feed(drawn, is_honest: false), precision))
    }

    expect Set.of(rows.map(row => row.status)).size == 5
    expect rows.any(row => row.amount == 0)
    expect rows.any(row => row.conflict_numbers.size > 1)
    expect rows.any(
      row => row.status == "exact"
        and row.least > 0
        and row.cited.size > 1
        and row.window.start.round_down(1h) != row.window.start
    )
  })
}
