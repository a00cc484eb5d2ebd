import ./samples { hour, minus, plus, total, trace_in }

test "a total less its first half limits its second half, both ways" {
  whole = total(0, 12, 35)
  half = total(0, 6, 10)
  expect Chain { measure: :tenths, steps: [minus(half), plus(whole)] }.limit(hour(6), hour(12))
    == 25
  expect Chain { measure: :tenths, steps: [minus(whole), plus(half)] }.limit(hour(12), hour(6))
    == -25
}

test "a chain may slip back in time, but never forward" {
  chain = Chain { measure: :tenths, steps: [plus(total(0, 6, 10)), plus(total(7, 13, 5))] }
  expect chain.limit(hour(0), hour(13)) is none

  single = Chain { measure: :tenths, steps: [plus(total(0, 6, 10))] }
  expect single.limit(hour(2), hour(3)) == 10
  expect single.limit(hour(-1), hour(3)) is none
  expect single.limit(hour(2), hour(7)) is none
}

test "a trace has no tenths, and any number of showers but zero" {
  expect Chain { measure: :tenths, steps: [plus(trace_in(0, 6))] }.limit(hour(0), hour(6)) == 0
  expect Chain { measure: :showers, steps: [plus(trace_in(0, 6))] }.limit(hour(0), hour(6)) is none
  expect Chain { measure: :showers, steps: [minus(trace_in(0, 6))] }.limit(hour(6), hour(0)) == -1
}
