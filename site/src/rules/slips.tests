// Read rightly, the sample's meters show 500_300, 1348, 42_162 and 7280, which leaves no gap.
import ./blunders
import ./samples { home_a, home_c, sample, sample_after, tally_of }

fn likeliest(tally: Tally) -> List<Text> {
  best = explain(sample, tally).first() else return []
  best.guesses.map(guess => "{guess.meter.label} {guess.slip.name} {guess.likely}")
}

test "the search finds two digits that were swapped" {
  expect likeliest(tally_of([500_300, 1438, 42_162, 7280])) == ["A swapped_digits 1348"]
}

test "the search finds a slip that looks like a rollover" {
  expect likeliest(tally_of([500_300, 1348, 24_162, 7280])) == ["B swapped_digits 42162"]
}

test "the search finds a slip at the main meter" {
  expect likeliest(tally_of([500_800, 1348, 42_162, 7280])) == ["Main wrong_digit 500300"]
}

test "the search finds a dial hand that was read as the number it hadn't reached" {
  expect likeliest(tally_of([500_300, 1348, 42_162, 7380])) == ["C hand_off_by_one 7280"]
}

test "the search finds neighbors that were confused" {
  expect likeliest(tally_of([500_300, 42_162, 1348, 7280]))
    == ["A neighbors_swapped 1348", "B neighbors_swapped 42162"]
}

test "the search finds which of two neighbors was never read" {
  expect likeliest(tally_of([500_300, 1348, 1348, 7280])) == ["B neighbor_read_twice 42162"]
}

test "the search finds a neighbor never read, though it used less than the others are over by" {
  expect likeliest(tally_of([500_191, 1348, 1348, 7280])) == ["B neighbor_read_twice 42060"]
}

test "the search finds a neighbor that was never read, though it's behind" {
  expect likeliest(tally_of([500_180, 1348, 1348, 7280])) == ["B neighbor_read_twice 42042"]
}

test "a slip that would leave a home's use unusual is listed too, after the likelier ones" {
  found = explain(sample, tally_of([500_200, 1348, 42_162, 7280]))
  expect found.map(one => one.guesses[0].likely) == [500_300, 500_290, 7180, 42_062, 1248]
  expect found.map(one => one.is_long_shot()) == [false, false, true, true, true]
}

test "the search finds two slips at once" {
  expect likeliest(tally_of([500_300, 3148, 42_162, 8280]))
    == ["A swapped_digits 1348", "C hand_off_by_one 7280"]
}

test "two slips at odd meters come before a long shot at one" {
  tally = tally_of([500_300, 1548, 42_362, 7280])
  expect likeliest(tally) == ["A wrong_digit 1348", "B wrong_digit 42162"]
  guessed = explain(sample, tally).map(found => found.guesses[0].likely)
  expect guessed[guessed.size - 3..] == [1148, 500_700, 6880]
}

test "of several homes that could close the gap, the one with an odd use comes first" {
  expect likeliest(tally_of([500_300, 1348, 42_112, 7280])) == ["B wrong_digit 42162"]
}

test "a confirmed reading and an estimate are never blamed" {
  var tally = tally_of([500_300, 1438, 42_162])
  tally.estimate(home_c)
  expect likeliest(tally) == ["A swapped_digits 1348"]
  tally.record(home_a, 1438)
  for found in explain(sample, tally) {
    expect found.guesses.all(guess => guess.meter.label is "Main" | "B")
  }
}

test "any swap of two digits that opens a gap is among the explanations" {
  truth: List<Reading> = [500_300, 1348, 42_162, 7280]
  at = each(0..4)
  var digits = sample.meters()[at].register.digits(truth[at])
  place = each(1..digits.size)
  digits.swap(place - 1, place)

  var entered = copy truth
  entered[at] = reading_of(digits)
  tally = tally_of(entered)
  if tally.totals(sample).is_within_tolerance() { return }
  expect explain(sample, tally)
    .any(found => found.guesses.map(guess => guess.likely) == [truth[at]])
}

test "every single slip is caught, though a home was away or had guests" {
  set_time_limit(120s)
  (a, b, c) = (each(0, 98, 350), each(3, 102, 260), each(7, 2900))
  gap = each(-10, 10)
  truth: blunders.Readings = [500_000 + a + b + c + gap, 1250 + a, 42_060 + b, (7180 + c) % 10_000]
  expect blunders.misreported(sample, truth) == []
  expect blunders.unexplained(sample, truth) == []
}

test "every single slip is caught while a home catches up, with a credit or without" {
  set_time_limit(120s)
  counted = each(30, 298)
  truth: blunders.Readings = [500_002 + counted, 1250 + counted, 42_162, 7280]
  expect blunders.misreported(sample_after([100, 100]), truth) == []
  expect blunders.unexplained(sample_after([100, 100]), truth) == []
}
