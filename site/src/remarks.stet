// What the office should know about particular meters.
import ./rules/amount { Amount }
import ./rules/building { Building }
import ./rules/meter { Meter, Reading }
import ./rules/tally { Taken, Tally }

// A meter's remarks are given in this order, whichever function words them.
type Topic =
  | brought_forward
  | old_meter_behind
  | catch_up
  | locked
  | corrected
  | confirmed
  | rollover
  | behind
  | new_meter
  | credit
  | unusual

// The words follow the meter's label.
data Remark { topic: Topic, words: Text }

pub fn write(building: Building, tally: Tally) -> List<Text> {
  building.meters().filter(meter => tally.has(meter)).flat_map(meter => {
    found = on_old_meters(meter, tally) + on_charges(meter, tally) + on_entry(meter, tally)
    found.sorted_by(remark => Int(remark.topic)).map(remark => "{meter.label} {remark.words}.")
  })
}

fn volume(tenths: Int) -> Text { Amount.measured(tenths).with_unit() }

fn on_old_meters(meter: Meter, tally: Tally) -> List<Remark> {
  var found = List<Remark>()
  if meter.brought_forward != 0 {
    earlier = volume(meter.brought_forward)
    words = "has {earlier} brought forward from an earlier meter, to count in its catch-up"
    found.push(Remark { topic: :brought_forward, words })
  }

  if meter.replaced is some(removed) {
    water = removed.water()
    if water < 0 {
      words = "had an old meter whose final reading is {volume(-water)} behind its last"
      found.push(Remark { topic: :old_meter_behind, words })
    }

    outcome = if tally.taken(meter) is none {
      "{volume(water)} from the old one will count in its catch-up"
    } else {
      "its use includes {volume(water)} from the old one"
    }

    found.push(Remark { topic: :new_meter, words: "has a new meter, and {outcome}" })
  }

  found
}

// There's one remark at most on earlier estimates and a credit, so that neither is said twice.
fn on_charges(meter: Meter, tally: Tally) -> List<Remark> {
  used = tally.use_of(meter)
  credit = "has a credit of {used.abs().with_unit()}"
  if meter.estimates.is_empty() {
    return if used.tenths < 0 { [Remark { topic: :credit, words: credit }] } else { [] }
  }

  var words = "was already charged {meter.charged().with_unit()} since its last reading"
  if tally.taken(meter) is some(taken) {
    outcome = if used.tenths < 0 { "it {credit}" } else { "its use is {used.with_unit()}" }
    words += ", and counted {volume(meter.total_water(taken.reading))}, so {outcome}"
  }

  [Remark { topic: :catch_up, words }]
}

fn on_entry(meter: Meter, tally: Tally) -> List<Remark> {
  if tally.taken(meter) is some(taken) {
    return on_looks(meter, taken) + on_reading(meter, taken.reading)
  }

  words = "was locked, so {tally.use_of(meter).with_unit()} is an estimate, and the gap rests on it"
  [Remark { topic: :locked, words }]
}

fn on_looks(meter: Meter, taken: Taken) -> List<Remark> {
  var found = List<Remark>()
  if taken.reading != taken.first_reading {
    (from, to) = (meter.register.show(taken.first_reading), meter.register.show(taken.reading))
    found.push(Remark { topic: :corrected, words: "was corrected from {from} to {to}" })
  }

  if taken.is_confirmed {
    found.push(Remark { topic: :confirmed, words: "read the same twice" })
  }

  found
}

fn on_reading(meter: Meter, reading: Reading) -> List<Remark> {
  var found = List<Remark>()
  if meter.rolls_over_at(reading) {
    words = "is below its last reading, which counts as a rollover"
    found.push(Remark { topic: :rollover, words })
  }

  if meter.is_behind_at(reading) {
    behind = volume(-meter.present_meter_water(reading))
    mark = if meter.replaced is none { "last" } else { "new meter’s first" }
    found.push(Remark { topic: :behind, words: "is {behind} behind its {mark} reading" })
  }

  if not meter.is_ordinary_at(reading) {
    words = "used {meter.marked_use_at(reading).with_unit()}, which is far from usual"
    found.push(Remark { topic: :unusual, words })
  }

  found
}
