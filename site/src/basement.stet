// What the made-up meters really show. The page draws this for the reader to copy, and the tally
// and its search never see it.
import ./rules/building { Building }
import ./rules/meter { Meter, Reading }
import ./rules/tally { Tally }
import ./rules/visit { Finding }

pub type Condition = clear | fogged | upside_down

// There's no reading if the cupboard is locked.
pub data Sight { reading: Reading?, condition: Condition, misread_as: Reading? }

const locked = Sight { reading: none, condition: :clear, misread_as: none }

fn shows(reading: Reading, condition: Condition = :clear, misread_as: Reading? = none) -> Sight {
  Sight { reading, condition, misread_as }
}

// These are in the order of the building's meters, so the main comes first.
fn sights(building: Building) -> List<Sight> {
  match building.id {
    "alder" => [
      shows(128_759),
      shows(4657),
      shows(13_034, misread_as: 13_304),
      shows(8397, condition: :fogged),
      shows(20_869),
    ]
    "foundry" => [
      shows(61_682),
      shows(2789),
      shows(47),
      shows(5428),
      shows(7493, misread_as: 7593),
      shows(1182, condition: :fogged),
    ]
    "heron" => [
      shows(402_647),
      shows(33_242, condition: :fogged),
      locked,
      shows(27_723, misread_as: 29_547),
      shows(29_547, misread_as: 27_723),
      shows(48),
      shows(15_143, condition: :upside_down),
    ]
    "juniper" => [
      shows(135),
      shows(40_303, condition: :fogged),
      shows(3398),
      shows(11_843, condition: :fogged),
      shows(6741),
      locked,
      shows(52_481),
    ]
    "tannery" => [
      shows(872_189),
      shows(6331, misread_as: 3631),
      shows(4958, condition: :fogged),
      shows(36),
      locked,
      shows(38_519, condition: :upside_down),
      shows(8217, misread_as: 9217),
      shows(72),
      shows(24_748),
    ]
    else => panic("this building has no basement")
  }
}

pub fn look_at(building: Building, meter: Meter) -> Sight {
  position = building.meters().find(meter) else panic("the meter is in another building")
  sights(building)[position]
}

// What a reader in a hurry enters for the meters that are left, slips and all.
pub fn hurried_findings(building: Building, tally: Tally) -> List<Finding> {
  // Rushing never writes over an entry of her own, and can't confirm a meter by naming it twice.
  claim every i, finding in result {
    not tally.has(finding.meter)
      and every j in 0..i { result[j].meter.label != finding.meter.label }
  }

  building.meters().filter(meter => not tally.has(meter)).map(meter => {
    sight = look_at(building, meter)
    Finding {
      meter,
      reading: if sight.misread_as is none { sight.reading } else { sight.misread_as },
    }
  })
}
