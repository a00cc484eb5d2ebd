import ./samples { hour, minus, plus, total, trace_in }

test "a total less its first half limits its second half, both ways" {
  whole = total(0, 12, 35)
  half = total(0, 6, 10)
  expect Chain { measure: :tenths, steps: [minus(half), plus(whole)] }.limit(hour(6), hour(12))
    == at_most(25)
  expect Chain { measure: :tenths, steps: [minus(whole), plus(half)] }.limit(hour(12), hour(6))
    == at_most(-25)
}

test "a chain may slip back in time, but never forward" {
  chain = Chain { measure: :tenths, steps: [plus(total(0, 6, 10)), plus(total(7, 13, 5))] }
  expect chain.limit(hour(0), hour(13)) is none

  single = Chain { measure: :tenths, steps: [plus(total(0, 6, 10))] }
  expect single.limit(hour(2), hour(3)) == at_most(10)
  expect single.limit(hour(-1), hour(3)) is none
  expect single.limit(hour(2), hour(7)) is none
}

test "a trace has no tenths, and any number of showers but zero" {
  expect Chain { measure: :tenths, steps: [plus(trace_in(0, 6))] }.limit(hour(0), hour(6))
    == at_most(0)
  expect Chain { measure: :showers, steps: [plus(trace_in(0, 6))] }.limit(hour(0), hour(6)) is none
  expect Chain { measure: :showers, steps: [minus(trace_in(0, 6))] }.limit(hour(6), hour(0))
    == at_most(-1)
}

fn rounded(take steps: List<Step>) -> Chain { Chain { measure: :half_tenths, steps } }

test "a rounded total may be half a tenth less, but not quite half a tenth more" {
  expect rounded([plus(total(0, 6, 10))]).limit(hour(0), hour(6)) == below(21)
  expect rounded([minus(total(0, 6, 10))]).limit(hour(6), hour(0)) == at_most(-19)
  expect rounded([minus(total(0, 6, 10)), plus(total(0, 12, 35))]).limit(hour(6), hour(12))
    == below(52)
}

test "a rounded trace is some rain below half a tenth, and dry weather is none" {
  expect rounded([plus(trace_in(0, 6))]).limit(hour(0), hour(6)) == below(1)
  expect rounded([minus(trace_in(0, 6))]).limit(hour(6), hour(0)) == below(0)
  expect rounded([plus(total(0, 6, 0))]).limit(hour(0), hour(6)) == at_most(0)
  expect rounded([minus(total(0, 6, 0))]).limit(hour(6), hour(0)) == at_most(0)
}

test "the narrower of two limits is the lesser" {
  expect at_most(-1) < below(0) < at_most(0) < below(1)
}
