import ./blunders
import ./meter { Reading }
import ./samples { home, main_meter, sample, tally_of }

fn stops(tally: Tally) -> List<Text> {
  if judge(sample, tally) is :recheck(walk) { walk.stops } else { [] }
}

// Follows every walk that's offered, and finds each reading to be as it was entered.
fn verdict_after_rechecks(take tally: Tally) -> Verdict {
  while not stops(tally).is_empty() {
    for label in stops(tally) {
      meter = sample.meter(label) else panic("the walk leaves the building")
      expect not tally.is_confirmed(meter)
      tally.record(meter, tally.taken(meter)?.reading else panic("the walk visits an estimate"))
    }
  }

  judge(sample, tally)
}

test "there's no verdict until every meter has an entry, even with no gap" {
  expect judge(sample, tally_of([])) == :unfinished
  expect judge(sample, tally_of([500_200, 1348, 42_162])) == :unfinished
  expect judge(sample, tally_of([500_300, 1348, 42_162, 7280])) == :balanced
}

test "the walk begins at the likeliest slip" {
  expect stops(tally_of([500_300, 1348, 24_162, 7280])) == ["B", "Main"]
  expect stops(tally_of([500_300, 42_162, 1348, 7280])) == ["A", "B", "Main"]
}

test "a wild reading is visited even if no slip explains it" {
  expect stops(tally_of([500_300, 1348, 42_162, 5555])) == ["C", "Main"]
}

test "long shots wait for a walk of their own" {
  var tally = tally_of([500_200, 1348, 42_162, 7280])
  expect stops(tally) == ["Main"]
  tally.record(main_meter, 500_200)
  expect stops(tally) == ["C", "B", "A"]
}

test "missing water is a leak only once the main meter, and then each home, is confirmed" {
  var tally = tally_of([500_625, 1348, 42_162, 7280])
  expect stops(tally) == ["Main"]
  tally.record(main_meter, 500_626)
  expect stops(tally) == ["Main"]
  tally.record(main_meter, 500_626)
  expect stops(tally) == ["A", "B", "C"]
  for i, reading in [1348, 42_162, 7280] { tally.record(sample.homes[i], reading) }
  expect judge(sample, tally) == :possible_leak
}

test "with an allowed gap, the doubtful meters are walked four at a time, and no others" {
  homes = ["A", "B", "C", "D", "E", "F", "G"].map(label => home(label, 0))
  building = Building { ..sample, homes }

  // B used just half of its usual, which is still ordinary.
  var tally = tally_of([500_449, 49, 50, 201, 0, 48, 1], building: building)
  tally.estimate(homes[6])
  expect judge(building, tally) is :recheck(first) and first.stops == ["A", "C", "D", "E"]
  for (i, reading) in [(0, 49), (2, 201), (3, 0), (4, 48)] { tally.record(homes[i], reading) }
  expect judge(building, tally) is :recheck(second) and second.stops == ["F"]
  tally.record(homes[5], 1)
  expect judge(building, tally) == :balanced
}

test "rechecking always ends, and a gap that survives it is reported" (
  supplied: u8,
  uses: [u8; 3],
) {
  homes = List.filled_by(3, i => Reading(sample.homes[i].start + uses[i]))
  tally = tally_of([Reading(500_000 + 3 * Int(supplied))] + homes)
  gap = 3 * Int(supplied) - uses.sum(used => Int(used))
  expected: Verdict = if gap > 10 {
    :possible_leak
  } else if gap < -10 {
    :overcount
  } else {
    :balanced
  }

  expect verdict_after_rechecks(tally) == expected
}

test "careful rechecks clear a sound building, whatever was entered at first" (
  used: [u8; 3],
  misread_as: [u8; 3],
) {
  var truth: blunders.Readings = [500_000 + used.sum(water => Int(water))]
  var entered = copy truth
  for i, home in sample.homes {
    truth.push(home.start + used[i])
    entered.push(home.start + misread_as[i])
  }

  expect blunders.verdict_after_care(sample, entered, truth) == :balanced
}
