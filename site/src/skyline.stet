// The street at night. A window lights up when its home has an entry, and a pipe when the main has.
import ./rules/building { Building }
import ./round
import ./street
import ./wording

const lot_width = 72
const floor_height = 22
const ground = 122

const roofs: List<Text> = [
  "M-3 0 L28 -20 L59 0 Z M40 -12 V-21 H46 V-8",
  "M0 0 V-12 L18 0 V-12 L36 0 H44 V-30 H51 V0 Z",
  "M0 0 V-6 H10 V-13 H20 V-20 H36 V-13 H46 V-6 H56 V0 Z",
  "M-2 0 L7 -14 H49 L58 0 Z M20 -14 A8 9 0 0 1 36 -14 M28 -23 V-29",
  "M0 0 V-4 H56 V0 M34 -4 V-10 M46 -4 V-10 M32 -10 V-21 L40 -26 L48 -21 V-10 Z",
]

pub view Skyline() {
  width = lot_width * street.buildings.size

  <svg viewBox="0 0 {width} 156" aria-hidden="true">
    <path class="moon" d="M34 14 a11 11 0 1 0 12 15 a10 10 0 0 1 -12 -15"/>
    for i, building in street.buildings {
      <g transform="translate({i * lot_width + 8} {ground})">
        <Facade building={building} roof={roofs[i % roofs.size]}/>
      </g>
    }
    <path class="wall" d="M0 {ground} H{width}"/>
    <path class="supply" d="M0 150 H{width}"/>
  </svg>
}

view Facade(building: Building, roof: Str) {
  tally = round.visit_to(building).now.tally
  height = building.homes.size.ceil_div(2) * floor_height + 6

  <path class="wall" d={roof} transform="translate(0 {-height})"/>
  <rect class="wall" y={-height} width="56" height={height}/>
  for i, home in building.homes {
    <rect
      class="window {wording.status(home, tally).name}"
      x={10 + i % 2 * 23}
      y={-floor_height * (i / 2 + 1)}
      width="13"
      height="14"
      rx="1.5"
    />
  }
  <path class="pipe" d="M28 0 V28"/>
  <circle class="window {wording.status(building.main, tally).name}" cx="28" cy="13" r="5"/>
}
