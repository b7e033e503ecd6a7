// The made-up buildings on the round, as the office's records have them.
import ./rules/building { Building, main_label }
import ./rules/meter { Meter, OldMeter, Reading, Register }

pub const buildings: List<Building> = [alder, foundry, heron, juniper, tannery]

pub fn is_made_up(building: Building) -> Bool { buildings.any(other => other.id == building.id) }

fn listed(label: Str, register: Register, start: Reading, history: [u32; 5]) -> Meter {
  Meter { label, register, start, history }
}

const alder = Building {
  id: "alder",
  name: "Alder Court",
  tolerance: 10,
  main: listed(main_label, :bulk, 128_406, [333, 356, 344, 357, 340]),
  homes: [
    listed("1A", :drums, 4573, [70, 90, 80, 85, 79]),
    listed("1B", :drums, 12_918, [118, 104, 109, 121, 108]),
    listed("2A", :drums, 8346, [49, 58, 61, 47, 55]),
    listed("2B", :drums, 20_771, [92, 101, 90, 101, 96]),
  ],
}

const foundry = Building {
  id: "foundry",
  name: "Foundry House",
  tolerance: 12,
  main: listed(main_label, :drums, 61_240, [433, 436, 448, 441, 437]),
  homes: [
    listed("1A", :dials, 2718, [66, 78, 71, 80, 75]),
    listed("1B", :dials, 9962, [88, 76, 85, 79, 82]),
    listed("2A", :dials, 5305, [110, 126, 131, 112, 116]),
    listed("2B", :dials, 7431, [70, 59, 62, 68, 66]),
    listed("3A", :dials, 1086, [95, 92, 96, 97, 95]),
  ],
}

const heron = Building {
  id: "heron",
  name: "Heron Wharf",
  tolerance: 15,
  main: listed(main_label, :bulk, 402_118, [517, 533, 524, 526, 525]),
  homes: [
    listed("1A", :drums, 33_150, [84, 97, 90, 88, 91]),
    listed("1B", :drums, 18_804, [79, 68, 72, 77, 74]),
    listed("2A", :drums, 27_615, [99, 112, 104, 96, 109]),
    listed("2B", :drums, 29_480, [73, 66, 75, 70, 66]),
    Meter {
      ..listed("3A", :drums, 3, [102, 95, 98, 106, 99]),
      replaced: OldMeter { register: :dials, start: 9971, final: 24 },
    },
    listed("3B", :drums, 15_062, [76, 89, 80, 84, 81]),
  ],
}

const juniper = Building {
  id: "juniper",
  name: "Juniper Mansions",
  tolerance: 15,
  main: listed(main_label, :drums, 99_614, [432, 440, 439, 442, 447]),
  homes: [
    listed("1A", :drums, 40_226, [81, 74, 79, 83, 78]),
    listed("1B", :dials, 3340, [52, 61, 55, 54, 58]),
    listed("2A", :drums, 11_759, [97, 88, 95, 90, 95]),
    listed("2B", :dials, 6672, [63, 71, 66, 70, 65]),
    listed("3A", :drums, 30_917, [60, 66, 58, 64, 62]),
    listed("3B", :drums, 52_408, [75, 76, 80, 72, 77]),
  ],
}

const tannery = Building {
  id: "tannery",
  name: "Tannery Lofts",
  tolerance: 20,
  main: listed(main_label, :bulk, 871_530, [719, 728, 722, 731, 720]),
  homes: [
    listed("1A", :drums, 6204, [131, 118, 122, 129, 120]),
    listed("1B", :dials, 4869, [85, 96, 90, 93, 91]),
    listed("2A", :drums, 99_957, [72, 81, 77, 74, 81]),
    listed("2B", :drums, 47_385, [106, 95, 103, 99, 102]),
    listed("3A", :drums, 38_512, [62, 70, 64, 69, 65]),
    listed("3B", :dials, 8123, [88, 97, 91, 95, 89]),
    Meter {
      ..listed("4A", :drums, 0, [113, 101, 110, 104, 107]),
      replaced: OldMeter { register: :drums, start: 73_440, final: 73_478 },
    },
    listed("4B", :drums, 24_690, [56, 64, 59, 62, 59]),
  ],
}
