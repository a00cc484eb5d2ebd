import ./samples { hours, minus, plus, total, trace_in }

fn in_tenths(take steps: List<chain.Step>) -> Chain { Chain { measure: :tenths, steps } }
fn in_showers(take steps: List<chain.Step>) -> Chain { Chain { measure: :showers, steps } }

test "bounds that meet are exact, and each report is cited once" {
  whole = total(0, 12, 35)
  half = total(0, 6, 10)
  found = Estimate(
    hours(6, 12),
    in_tenths([minus(whole), plus(half)]),
    in_tenths([minus(half), plus(whole)]),
  )
  expect found.exact() == :measured(25)
  expect found.reports == [half, whole]
}

test "no tenths is only exact once it's known whether there was a trace" {
  window = hours(0, 6)
  wet = trace_in(0, 6)
  expect Estimate(window, in_tenths([]), in_tenths([plus(wet)])).exact() is none
  expect Estimate(window, in_showers([minus(wet)]), in_tenths([plus(wet)])).exact() == :trace
  expect Estimate(window, in_tenths([]), in_showers([plus(total(0, 6, 0))])).exact() == :dry
}

test "an estimate allows the amounts from its least to its most" {
  found =
    Estimate(hours(0, 6), in_showers([minus(trace_in(0, 1))]), in_tenths([plus(total(0, 12, 2))]))
  expect found.allows(:trace) and found.allows(:measured(2))
  expect not found.allows(:dry) and not found.allows(:measured(3))
  expect Estimate(hours(0, 6), in_tenths([]), none).allows(:measured(1_000))
}
