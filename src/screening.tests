import random
import ./model
import ./plain
import ./samples { hour, total, trace_in }

fn groups(reports: [Report], precision: Precision = :whole) -> List<List<Report>> {
  screen(rain.in_order(reports), precision).conflicts.map(found => found.reports)
}

test "parts that don't add up are set aside together, and their neighbors are kept" {
  wrong = [total(0, 6, 10), total(0, 12, 35), total(6, 12, 20)]
  screening = screen(rain.in_order(wrong + [total(12, 18, 4), total(0, 24, 50)]), :whole)
  expect screening.conflicts.map(found => found.reports) == [wrong]
  expect screening.accepted == [total(12, 18, 4), total(0, 24, 50)]
}

test "an hour that's wetter than its day conflicts with that day alone" {
  expect groups([total(0, 1, 2), total(3, 4, 90), total(0, 24, 10)])
    == [[total(3, 4, 90), total(0, 24, 10)]]
}

test "a trace conflicts with dry reports only if they cover all of it" {
  expect groups([trace_in(0, 12), total(0, 6, 0)]).is_empty()
  expect groups([trace_in(0, 12), total(0, 6, 0), total(6, 12, 0)]).size == 1
}

test "traces don't add up to a tenth" {
  expect groups([trace_in(0, 6), trace_in(6, 12), total(0, 12, 1)]).size == 1
}

test "none of three amounts for the same hours wins" {
  expect screen([total(0, 6, 5), total(0, 6, 7), total(0, 6, 9)], :whole).accepted.is_empty()

  // A report that's already set aside isn't named again for each one that it contradicts.
  expect groups([total(0, 6, 5), total(0, 6, 7), total(0, 6, 9)]).size == 2
}

test "two amounts for one day conflict, however many reports lie within it" {
  day = [total(0, 24, 50), total(0, 24, 51)]
  within = List.filled_by(60, index => {
    start = hour(2) + 7m * index
    Report { window: rain.Window { start, end: start + 1h }, amount: :dry }
  })

  expect groups(day + within) == [day]
}

test "every hour that contradicts a dry day is set aside, and not just the first" {
  dry_hour = total(5, 6, 0)
  reports = [total(0, 24, 0), total(1, 2, 3), trace_in(3, 4), dry_hour, total(9, 10, 8)]
  expect screen(rain.in_order(reports), :whole).accepted == [dry_hour]
}

test "reports from days away can't take a side either" {
  // Two series of daily totals, each with a 12-hour total at one end, cover the same ten days.
  var series: List<Report> = [total(0, 12, 1), total(240, 252, 1)]
  for day in 0..10 {
    series.extend([total(24 * day, 24 * day + 24, 9), total(24 * day + 12, 24 * day + 36, 9)])
  }

  expect screen(rain.in_order(series), :whole).conflicts.is_empty()

  // The series imply 1 for the first 12 hours, and two other reports disagree about them.
  disputed = series[1..] + [total(0, 12, 2), total(0, 12, 3)]
  expect screen(rain.in_order(disputed), :whole).accepted.is_empty()
}

test "nor can a second series from days away, once the first is set aside" {
  disputed = [total(0, 12, 2), total(0, 12, 3)]
  var reports = copy disputed[..]

  // Each of these series implies 1 for the first 12 hours, with no report of the other.
  for length in [24, 25] {
    reports.push(total(10 * length, 10 * length + 12, 1))
    for start in 0..10 * length by length {
      reports.extend([total(start, start + length, 9), total(start + 12, start + length + 12, 9)])
    }
  }

  accepted = screen(rain.in_order(reports), :whole).accepted
  for report in disputed { expect plain.can_all_be_true(accepted + [report]) }
}

test "no report is ruled out by those that are accepted" (seed: u32) {
  reports = model.small_reports(seed, errors_in_ten: 4)
  accepted = screen(reports, :whole).accepted
  for report in reports { expect not model.weathers(accepted + [report]).is_empty() }
}

test "one wrong report in a long record is in every conflict" (seed: u32, error: u8) {
  precision = each(Precision.all)
  (_, honest) = model.long_record(seed, 120, precision)
  if honest.is_empty() { return }
  var reports = honest, rng = random.new(seed)
  index = rng.below(reports.size)
  reports[index].amount = model.amount_of(Int(error) - 1)
  expect screen(reports, precision).conflicts.all(found => found.reports.has(reports[index]))
}

test "with many wrong reports, each conflict has one, and the rest take no side" (seed: u32) {
  (_, honest) = model.long_record(seed, 96)
  var reports = honest, rng = random.new(seed)
  for edit report in reports {
    if rng.below(15) == 0 { report.amount = model.amount_of(rng.below(30) - 1) }
  }

  screening = screen(reports, :whole)
  for found in screening.conflicts { expect not found.reports.all(report => honest.has(report)) }
  for report in reports.filter(report => not screening.accepted.has(report)) {
    expect conflict_among(rain.in_order(screening.accepted + [report]), :whole) is none
  }
}

test "accepted reports agree, and each conflict is a least group that doesn't" (seed: u32) {
  reports = model.small_reports(seed, errors_in_ten: 4)
  screening = screen(reports, :whole)
  expect not model.weathers(screening.accepted).is_empty()
  for found in screening.conflicts {
    expect model.weathers(found.reports).is_empty()
    for left_out in found.reports {
      expect reports.has(left_out)
      expect not model.weathers(found.reports.filter(report => report != left_out)).is_empty()
    }
  }

  expect screening.accepted
    == reports.filter(report => not screening.conflicts.any(found => found.reports.has(report)))
}

test "honest reports are all accepted" (seed: u32) {
  precision = each(Precision.all)
  (_, reports) = model.long_record(seed, 120, precision)
  expect screen(reports, precision).accepted == reports
}

test "rounded totals of 10 and 10 fit 19, 20 or 21" {
  fitting = List
    .filled_by(30, tenths => tenths)
    .filter(
      tenths => groups([total(0, 6, 10), total(6, 12, 10), total(0, 12, tenths)], :rounded)
        .is_empty()
    )
  expect fitting == [19, 20, 21]
}

test "rounded traces can add up to a tenth, but one alone can't" {
  expect groups([trace_in(0, 6), trace_in(6, 12), total(0, 12, 1)], :rounded).is_empty()
  expect groups([trace_in(0, 6), total(6, 12, 0), total(0, 12, 1)], :rounded).size == 1
}

test "rounded totals conflict even if they only just miss" {
  for pair in [
    [total(0, 6, 10), total(0, 6, 11)],
    [total(0, 6, 9), total(0, 12, 8)],
    [total(0, 6, 0), trace_in(0, 6)],
    [trace_in(0, 6), total(0, 6, 1)],
  ] {
    expect groups(pair, :rounded) == [pair]
  }
}

test "each rounded conflict is a least group, and the rest rule out no report" (seed: u32) {
  var rng = random.new(seed), long = model.long_record(seed, 48, :rounded).1
  for edit report in long {
    if rng.below(8) == 0 {
      report.amount = model.amount_of(model.value_of(report.amount) + rng.between(-2, 2))
    }
  }

  for reports in [model.small_reports(seed, errors_in_ten: 6), long] {
    screening = screen(reports, :rounded)
    for report in reports {
      expect plain.can_all_be_true(screening.accepted + [report], :rounded)
    }

    for found in screening.conflicts {
      expect not plain.can_all_be_true(found.reports, :rounded)
      for left_out in found.reports {
        expect plain.can_all_be_true(found.reports.filter(report => report != left_out), :rounded)
      }
    }
  }
}
