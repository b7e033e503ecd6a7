// The meter on the wall, as the reader sees it by her torch.
import ./basement { Sight }
import ./dial_face { DialFace }
import ./rules/dials
import ./rules/meter { Meter, Reading }

pub view Torch(meter: Meter, sight: Sight) {
  <svg
    class="torch"
    viewBox="-180 -170 360 340"
    preserveAspectRatio="xMidYMid slice"
    role="img"
    aria-label={description(meter, sight)}
  >
    <Wall/>
    if sight.reading is some(reading) {
      <rect class="pipe" x="-540" y="-14" width="1080" height="28"/>
      <rect class="glint" x="-540" y="-9" width="1080" height="4"/>
      <g class={sight.condition.name}>
        if meter.register == :dials {
          // This centers the dials together with the names under them.
          <g transform="translate(0 -8)"><DialMeter meter={meter} reading={reading}/></g>
        } else {
          <DrumMeter meter={meter} reading={reading}/>
        }
        if sight.condition == :fogged { <ellipse class="fog" cx="22" cy="6" rx="62" ry="40"/> }
      </g>
    } else {
      <Cupboard meter={meter}/>
    }
  </svg>
}

fn description(meter: Meter, sight: Sight) -> Text {
  reading = sight.reading else return "The cupboard of {meter.label} is locked"
  "The {meter.label} meter shows {meter.register.show(reading)}"
}

// Like the pipe, this runs on past the picture's sides, which show when a low screen shrinks it.
view Wall() {
  for row in -7..7 {
    <path class="mortar" d="M-540 {row * 26} h1080"/>
    <path class="mortar joints" d="M{-584 + row.floor_mod(2) * 32} {row * 26 + 13} h1168"/>
  }
}

view DrumMeter(meter: Meter, reading: Reading) {
  digits = meter.register.digits(reading)
  left = -13 * digits.size

  <rect class="brass" x="-126" y="-23" width="252" height="46" rx="4"/>
  <circle class="brass" r="106"/>
  <circle class="card-face" r="95"/>
  <circle class="ticks" r="90" pathLength="100"/>
  <text class="stamp" y="-39">{meter.label}</text>
  <rect class="slot" x={left - 2} y="-22" width={4 - 2 * left} height="44" rx="4"/>
  for place, digit in digits key place {
    <g class="drum" class.tenths={place == digits.size - 1}>
      <rect x={left + 26 * place + 1} y="-19" width="24" height="38" rx="2"/>
      <text x={left + 26 * place + 13}>"{digit}"</text>
    </g>
  }
  <text class="stamp" y="38">"m³"</text>
  <g transform="translate(0 66)">
    <path class="spinner" d="M0 -10 L3 -3 L10 0 L3 3 L0 10 L-3 3 L-10 0 L-3 -3 Z"/>
  </g>
}

view DialMeter(meter: Meter, reading: Reading) {
  <rect class="brass" x="-172" y="-69" width="344" height="138" rx="30"/>
  <rect class="card-face" x="-164" y="-61" width="328" height="122" rx="23"/>
  <text class="stamp" y="-45">{meter.label}</text>
  for place, hand in dials.hands_at(reading) key place {
    <g class="dial" transform="translate({80 * place - 120} 0)">
      <DialFace place={place} hand={hand}/>
      <text class="scale" y="49">{dials.names[place]}</text>
    </g>
  }
}

view Cupboard(meter: Meter) {
  <rect class="door" x="-120" y="-110" width="120" height="220"/>
  <rect class="door" y="-110" width="120" height="220"/>
  <path class="vents" d="M-98 -88 h76 m-76 12 h76 m-76 12 h76 M22 -88 h76 m-76 12 h76 m-76 12 h76"/>
  <rect class="card-face" x="-88" y="-14" width="44" height="28" rx="3"/>
  <text class="stamp" x="-66">{meter.label}</text>
  <path class="shackle" d="M-14 0 V-16 a14 14 0 0 1 28 0 V0"/>
  <rect class="brass" x="-24" y="-6" width="48" height="40" rx="6"/>
  <path class="slot" d="M-3 25 L-2 14 a5 5 0 1 1 4 0 L3 25 Z"/>
}
