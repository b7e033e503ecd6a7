expect hands_at(7493) == [74, 49, 93, 30]

test "a hand that's on a number hasn't reached it until the next hand passes zero" {
  expect read([74, 50, 93, 30]) == 7493
  expect read([75, 50, 3, 30]) == 7503
  expect read([0, 0, 99, 90]) == 9999
}

test "the same direction is a different number on neighboring dials" {
  expect hand_toward(1, 30.0, 0.0) == 25
  expect hand_toward(2, 30.0, 0.0) == 75
  expect hand_toward(each(0..4), 0.0, 30.0) == 0
  expect hand_toward(each(0..4), 0.0, -30.0) == 50
}
