import ./rules/samples { home_a, home_b, home_c, main_meter, sample, sample_after, tally_of }

test "a leak's report marks the estimate, and tells what each recheck found" {
  var tally = tally_of([500_625, 1148, 42_162])
  tally.estimate(home_c)
  for reading in [1438, 1348, 1348] { tally.record(home_a, reading) }
  tally.record(home_b, 42_162)
  tally.record(main_meter, 500_625)
  expect write(sample, tally) == """
    Sample House: Possible leak
    ≈ 32.5 m³ came in that no home accounts for, even after rechecking. Have the shared pipes inspected.

    Main: 50000.0 → 50062.5, 62.5 m³
    A: 0125.0 → 0134.8, 9.8 m³
    B: 4206.0 → 4216.2, 10.2 m³
    C: 718.0 → locked, ≈ 10.0 m³

    Homes ≈ 30.0 + gap ≈ 32.5 = main 62.5 m³

    Main read the same twice.
    Main used 62.5 m³, which is far from usual.
    A was corrected from 0114.8 to 0134.8.
    A read the same twice.
    B read the same twice.
    C was locked, so ≈ 10.0 m³ is an estimate, and the gap rests on it.
    """
}

test "the report points out a rollover" {
  expect write(sample, tally_of([500_300, 749]))
    .lines()
    .has("A is below its last reading, which counts as a rollover.")
}

test "the report doesn't call a building balanced while a reading is doubtful" {
  expect write(sample, tally_of([500_207, 1348, 42_162, 7187])).lines()[..2] == [
    "Sample House: Recheck needed",
    "The gap of 0.0 m³ is fine, but a slip could be hiding a leak. Look again.",
  ]
}

test "the report says what was already charged, and doesn't call a credit a rollover" {
  lines = write(sample_after([100, 100]), tally_of([500_300, 1400])).lines().map(line => "{line}")
  expect lines.filter(line => line.starts_with("A")) == [
    "A: 0125.0 → 0140.0, ≈ −5.0 m³",
    "A was already charged ≈ 20.0 m³ since its last reading, and counted 15.0 m³, "
      + "so it has a credit of ≈ 5.0 m³.",
    "A used ≈ −5.0 m³, which is far from usual.",
  ]
}

test "the report says what was already charged to a home that's locked again" {
  var tally = tally_of([500_300])
  tally.estimate(home_a)
  expect write(sample_after([100, 100]), tally).ends_with("""
    A was already charged ≈ 20.0 m³ since its last reading.
    A was locked, so ≈ 10.0 m³ is an estimate, and the gap rests on it.
    """)
}
