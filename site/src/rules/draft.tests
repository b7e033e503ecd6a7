test "a reading needs every digit, and takes no more" {
  var draft = Draft.typed([]).erased()
  for digit in [0, 0, 4, 7] {
    expect draft.reading(:dials) is none
    draft = draft.with_digit(:dials, digit)
  }

  expect draft.with_digit(:dials, 9).reading(:dials) == 47
  expect draft.erased().digits() == [0, 0, 4]
}

test "a whole reading survives a switch to the dials and back, and half of one is dropped" {
  typed = Draft.typed([7, 4, 9, 3])
  expect typed.switched().hands() == [74, 49, 93, 30]
  expect typed.switched().switched() == typed
  expect typed.erased().switched().reading(:dials) is none
}
