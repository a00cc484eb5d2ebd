import ./model
import ./samples { total, trace_in }

fn groups(reports: [Report]) -> List<List<Report>> {
  screen(rain.in_order(reports)).conflicts.map(found => found.reports)
}

test "parts that don't add up are set aside together, and their neighbors are kept" {
  wrong = [total(0, 6, 10), total(0, 12, 35), total(6, 12, 20)]
  screening = screen(rain.in_order(wrong + [total(12, 18, 4), total(0, 24, 50)]))
  expect screening.conflicts.map(found => found.reports) == [wrong]
  expect screening.accepted == [total(12, 18, 4), total(0, 24, 50)]
}

test "an hour that's wetter than its day conflicts with that day alone" {
  expect groups([total(0, 1, 2), total(3, 4, 90), total(0, 24, 10)])
    == [[total(3, 4, 90), total(0, 24, 10)]]
}

test "a trace conflicts with dry reports only if they cover all of it" {
  expect groups([trace_in(0, 12), total(0, 6, 0)]).is_empty()
  expect groups([trace_in(0, 12), total(0, 6, 0), total(6, 12, 0)]).size == 1
}

test "traces don't add up to a tenth" {
  expect groups([trace_in(0, 6), trace_in(6, 12), total(0, 12, 1)]).size == 1
}

test "accepted reports agree, and each conflict is a least group that doesn't" (seed: u32) {
  reports = model.small_reports(seed, errors_in_ten: 4)
  screening = screen(reports)
  expect not model.weathers(screening.accepted).is_empty()
  for found in screening.conflicts {
    expect model.weathers(found.reports).is_empty()
    for left_out in found.reports {
      expect reports.has(left_out)
      expect not model.weathers(found.reports.filter(report => report != left_out)).is_empty()
    }
  }

  expect screening.accepted
    == reports.filter(report => not screening.conflicts.any(found => found.reports.has(report)))
}

test "honest reports are all accepted" (seed: u32) {
  (_, reports) = model.long_record(seed, 120)
  expect screen(reports).accepted == reports
}
