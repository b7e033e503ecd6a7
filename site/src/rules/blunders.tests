// A reader who makes one slip, for the tests of the search. Her slips are made on the printed
// digits and the hands, so that they share no code with the search that has to find them.
import ./building { Building }
import ./dials
import ./meter { Reading }
import ./slips
import ./verdict { Verdict, judge }
import ./visit { Finding, Visit }

// A reading for each of a building's meters, with none at a locked cupboard.
pub type Readings = List<Reading?>

fn with_one_slip(building: Building, truth: Readings) -> List<Readings> {
  meters = building.meters()
  var all = List<Readings>()
  for i, meter in meters {
    shown = truth[i] else continue
    for typed in mistypings(shown.zero_pad(meter.register.digit_count)) {
      all.push(changed(truth, i, typed.to_int() else panic("these aren't digits")))
    }

    if meter.register == :dials {
      for dialed in misdialings(shown) { all.push(changed(truth, i, dialed)) }
    }

    if i < 2 or meters[i - 1].register != meter.register { continue }
    next_door = truth[i - 1] else continue
    all.push(changed(truth, i, next_door))
    all.push(changed(truth, i - 1, shown))
    all.push(changed(changed(truth, i, next_door), i - 1, shown))
  }

  all.filter(entered => entered != truth)
}

fn mistypings(digits: Str) -> List<Text> {
  var all = List<Text>()
  for i in 0..digits.size {
    for other in 0..10 { all.push("{digits[..i]}{other}{digits[i + 1..]}") }
    if i > 0 {
      all.push("{digits[..i - 1]}{digits[i..i + 1]}{digits[i - 1..i]}{digits[i + 1..]}")
    }
  }

  all
}

fn misdialings(shown: Reading) -> Set<Reading> {
  var all = Set<Reading>()
  for place in 0..4 {
    var hands = dials.hands_at(shown)
    for hand in 0..100 {
      hands[place] = hand
      all.add(dials.read(hands))
    }
  }

  all
}

fn changed(take readings: Readings, at: Int, reading: Reading) -> Readings {
  readings[at] = reading
  readings
}

fn visit_with(building: Building, readings: Readings) -> Visit {
  var visit = Visit()
  for i, meter in building.meters() {
    visit.enter(building, [Finding { meter, reading: readings[i] }])
  }

  visit
}

// Takes every walk that's offered, and reads each stop rightly.
pub fn verdict_after_care(building: Building, entered: Readings, truth: Readings) -> Verdict {
  var visit = visit_with(building, entered)
  while judge(building, visit.now.tally) is :recheck(walk) {
    visit.start_walk(walk.stops)
    while visit.meter_in(building) is some(meter) {
      at = building.meters().find(meter) else panic("the walk leaves the building")
      visit.enter(building, [Finding { meter, reading: truth[at] }])
    }
  }

  judge(building, visit.now.tally)
}

// The slips that start a walk, and still end in another verdict than a careful reader would get.
pub fn misreported(building: Building, truth: Readings) -> List<Readings> {
  deserved = verdict_after_care(building, truth, truth)
  noticed_slips(building, truth)
    .filter(entered => { verdict_after_care(building, entered, truth) != deserved })
}

// The slips that start a walk, though no explanation names just the meters that were misread.
pub fn unexplained(building: Building, truth: Readings) -> List<Readings> {
  noticed_slips(building, truth).filter(entered => {
    var misread = List<Text>()
    for i, meter in building.meters() {
      if entered[i] != truth[i] { misread.push(meter.label) }
    }

    slips.explain(building, visit_with(building, entered).now.tally)
      .all(found => found.guesses.map(guess => guess.meter.label) != misread)
  })
}

fn noticed_slips(building: Building, truth: Readings) -> List<Readings> {
  noticed = with_one_slip(building, truth)
    .filter(entered => judge(building, visit_with(building, entered).now.tally) != :balanced)
  expect noticed.size > 100
  noticed
}
