// What she sees at a meter, and what she can do there. The screen and the keyboard both go by this.
import ./basement { Sight }
import ./rules/amount { Amount }
import ./rules/building { Building }
import ./rules/meter { Meter, Reading }
import ./rules/tally { Tally }
import ./rules/visit { Progress }
import ./street

// A made-up meter is drawn by torchlight. At her own, she has the real one to look at.
pub type Beam = torch(Sight) | placard(can_replace: Bool, can_estimate: Bool)

// The note or the offer in the beam's corner.
pub type Tag = reread(stops_left: Int) | entered(Reading) | estimated(Amount) | rush

// Only a made-up cupboard is known to be locked. At her own, the placard lets her say so.
pub type Controls = pad | locked_cupboard(is_estimated: Bool)

pub data Situation { beam: Beam, tag: Tag?, controls: Controls }

pub fn Situation.at(building: Building, meter: Meter, now: Progress) -> Situation {
  offered = if street.is_made_up(building) {
    at_made_up_meter(building, meter, now.tally)
  } else {
    at_own_meter(meter, now.tally)
  }

  // On a walk, the panel shows neither the earlier entry nor the guess, which could sway her eye.
  if now.walk.has(meter.label) { return Situation { ..offered, tag: :reread(now.walk.size) } }
  taken = now.tally.taken(meter) else return offered
  Situation { ..offered, tag: :entered(taken.reading) }
}

fn at_made_up_meter(building: Building, meter: Meter, tally: Tally) -> Situation {
  sight = basement.look_at(building, meter)
  can_rush = tally.has(building.main) and not tally.is_complete(building)
  Situation {
    beam: :torch(sight),
    tag: if can_rush { :rush } else { none },
    controls: if sight.reading is none { :locked_cupboard(tally.has(meter)) } else { :pad },
  }
}

fn at_own_meter(meter: Meter, tally: Tally) -> Situation {
  is_estimated = tally.entries.get(meter.label) is some(:estimated)
  Situation {
    beam: :placard(can_replace: tally.can_replace(meter), can_estimate: tally.can_estimate(meter)),
    tag: if is_estimated { :estimated(tally.use_of(meter)) } else { none },
    controls: :pad,
  }
}
