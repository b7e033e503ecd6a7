import ./rules/dials { Hand }

// One dial, 80 units across and centered on the origin. Its colors come from what's around it.
pub view DialFace(place: Int, hand: Hand) {
  <circle class="rim" r="38.5"/>
  for digit in 0..10 {
    degrees = dials.angle(place, digit * 10)
    <g transform="rotate({degrees.to_fixed(0)})">
      <path class="rim" d="M0 -38.5 V-35"/>
      <text transform="translate(0 -28) rotate({(-degrees).to_fixed(0)})">"{digit}"</text>
    </g>
  }
  <path
    class="hand"
    d="M0 -27 L4 0 A4 4 0 0 1 -4 0 Z"
    transform="rotate({dials.angle(place, hand).to_fixed(1)})"
  />
}
