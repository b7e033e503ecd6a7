expect Amount.measured(84).with_unit() == "8.4 m³"
expect Amount.measured(0).figure() == "0.0"
expect Amount.measured(-3).figure() == "−0.3"
expect Amount.estimated(-125).figure() == "≈ −12.5"
expect Amount.total([]) == Amount.measured(0)

test "one estimate marks whatever is worked out from it, even an estimate of nothing" {
  (measured, guessed) = (Amount.measured(50), Amount.estimated(0))
  expect Amount.total([measured, guessed, measured]) == Amount.estimated(100)
  expect measured.minus(guessed) == Amount.estimated(50)
  expect guessed.minus(measured).abs() == Amount.estimated(50)
  expect measured.minus(measured) == Amount.measured(0)
}
