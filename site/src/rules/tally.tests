import ./meter { OldMeter }
import ./samples { home, home_a, home_b, home_c, main_meter, sample, sample_after, tally_of }

test "each entry takes its home's use from the gap" {
  expect tally_of([]).totals(sample).gap == Amount.measured(0)
  expect tally_of([500_304]).totals(sample).gap == Amount.measured(304)
  expect tally_of([500_304, 1340]).totals(sample).gap == Amount.measured(214)
  expect tally_of([500_304, 1340, 42_175, 7290]).totals(sample).gap == Amount.measured(-11)
}

test "the tolerance includes its ends" {
  homes: List<Reading> = [1350, 42_160, 7280]
  expect tally_of([each(500_290, 500_310)] + homes).totals(sample).is_within_tolerance()
  expect not tally_of([each(500_289, 500_311)] + homes).totals(sample).is_within_tolerance()
}

test "nothing is entered before the main meter, which can't be estimated" {
  var tally = Tally()
  tally.record(home_a, 1350)
  tally.estimate(home_b)
  tally.estimate(main_meter)
  expect tally == Tally()
}

test "an estimate marks the totals and widens the tolerance, until a reading replaces it" {
  var tally = tally_of([500_304, 1340, 42_175])
  tally.estimate(home_c)
  expect tally.is_complete(sample)
  expect tally.totals(sample) == Totals {
    main: Amount.measured(304),
    homes: Amount.estimated(305),
    gap: Amount.estimated(-1),
    tolerance: Amount.estimated(35),
  }

  tally.record(home_c, 7270)
  expect tally.totals(sample).gap == Amount.measured(9)
}

test "a reading is confirmed by two looks in a row that agree" {
  var tally = tally_of([500_304, 1430])
  tally.record(home_a, 1340)
  expect tally.taken(home_a) == Taken { reading: 1340, first_reading: 1430, is_confirmed: false }
  tally.record(home_a, 1340)
  expect tally.taken(home_a) == Taken { reading: 1340, first_reading: 1430, is_confirmed: true }
}

test "the gap is the water that leaked, while every register rolls over" (
  through_old: u8,
  through_new: u8,
  next_door: u8,
  leaked: u8,
) {
  final = (9950 + Int(through_old)) % 10_000
  swapped = Meter {
    ..home("A", 99_900),
    replaced: OldMeter { register: :dials, start: 9950, final },
  }

  building = Building {
    ..sample,
    main: Meter { ..main_meter, start: 999_800 },
    homes: [swapped, home("B", 9990, register: :dials)],
  }

  supplied = Int(through_old) + through_new + next_door + leaked
  readings: List<Reading> = [
    (999_800 + supplied) % 1_000_000,
    (99_900 + Int(through_new)) % 100_000,
    (9990 + Int(next_door)) % 10_000,
  ]
  totals = tally_of(readings, building: building).totals(building)
  expect (totals.main.tenths, totals.gap.tenths) == (supplied, Int(leaked))
}

test "once a catch-up is entered, it's marked, and allows each estimate's quarter, rounded down" {
  building = sample_after([83, 83])
  expect tally_of([500_300]).totals(building) == tally_of([500_300]).totals(sample)
  expect tally_of([500_300, 1500]).totals(building) == Totals {
    main: Amount.measured(300),
    homes: Amount.estimated(84),
    gap: Amount.estimated(216),
    tolerance: Amount.estimated(50),
  }
}

test "a catch-up may be a credit, and is marked even after an estimate of nothing" {
  tally = tally_of([500_300, 1260])
  expect tally.totals(sample_after([100])).homes == Amount.estimated(-90)
  expect tally.totals(sample_after([0])).homes == Amount.estimated(10)
}

test "a home that's locked again gets just this month's estimate, and its quarter" {
  var tally = tally_of([500_300])
  tally.estimate(home_a)
  totals = tally.totals(sample_after([100, 100]))
  expect (totals.homes, totals.tolerance) == (Amount.estimated(100), Amount.estimated(35))
}
