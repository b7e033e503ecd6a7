import ./street { buildings }
import ./rules/blunders
import ./rules/verdict { Verdict, judge }
import ./rules/visit { Visit }

const gaps: List<Text> = ["0.4", "0.5", "≈ 0.9", "≈ 9.8", "≈ −0.6"]
const verdicts: List<Verdict> = [:balanced, :balanced, :balanced, :possible_leak, :balanced]

test "every meter has a label of its own, and a reading that fits its register" {
  building = buildings[each(0..buildings.size)]
  meters = building.meters()
  expect Set.of(meters.map(meter => meter.label)).size == meters.size
  expect sights(building).size == meters.size
  for meter in meters {
    expect max(meter.start, look_at(building, meter).reading else 0) < meter.register.capacity
  }
}

test "after a hurried visit, one careful walk gets to the true gap, and a second confirms it" {
  i = each(0..buildings.size)
  building = buildings[i]
  var visit = Visit()
  visit.enter(building, hurried_findings(building, visit.now.tally))
  for _ in 0..2 {
    :recheck(walk) = judge(building, visit.now.tally) else panic("no walk was offered")
    visit.start_walk(walk.stops)
    while visit.now.at is some(label) {
      meter = building.meter(label) else panic("the walk leaves the building")
      visit.enter(building, [Finding { meter, reading: look_at(building, meter).reading }])
    }

    expect visit.now.tally.totals(building).gap.figure() == gaps[i]
  }

  expect judge(building, visit.now.tally) == verdicts[i]
}

test "after any single slip that starts a walk, careful rechecks end in the true verdict" {
  set_time_limit(120s)
  i = each(0..buildings.size)
  building = buildings[i]
  truth = building.meters().map(meter => look_at(building, meter).reading)
  expect blunders.misreported(building, truth) == []

  // Where water really leaks, putting the slip right doesn't close the gap.
  if verdicts[i] == :balanced { expect blunders.unexplained(building, truth) == [] }
}

test "two small slips at Foundry House aren't reported as a leak" {
  truth: blunders.Readings = [61_682, 2789, 47, 5428, 7493, 1182]
  entered: blunders.Readings = [61_682, 2759, 47, 5428, 7473, 1182]
  expect blunders.verdict_after_care(buildings[1], entered, truth) == :balanced
}

test "Alder Court, Foundry House and Heron Wharf balance with no walk, if they're read rightly" {
  building = buildings[each(0..3)]
  var visit = Visit()
  for meter in building.meters() {
    visit.enter(building, [Finding { meter, reading: look_at(building, meter).reading }])
  }

  expect judge(building, visit.now.tally) == :balanced
}
