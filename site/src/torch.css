/*
A register and its names are up to 96 units high, in a picture 360 wide. It's centered below the
tag, and where that leaves too little room, the padding at the sides shrinks it until it fits.
*/
.torch {
  --widest: calc((100cqh - var(--tag-height)) * 360 / 96);
  position: absolute;
  inset: 0;
  width: 100%;
  height: 100%;
  padding: var(--tag-height) max(0px, (100cqw - var(--widest)) / 2) 0;
  overflow: visible;
  background: radial-gradient(closest-side, #4a3a2c, #201a16 80%, #0a0c0c 130%);
  animation: sweep 0.35s ease-out;
}

text { font-family: var(--mono); text-anchor: middle; dominant-baseline: central }

.mortar { stroke: #0007; stroke-width: 2 }
.joints { stroke-width: 24; stroke-dasharray: 2 62 }
.pipe { fill: #5e3823 }
.glint { fill: #b67a4f; opacity: 0.6 }
.brass { fill: #86692f; stroke: #2d220d; stroke-width: 2 }
.card-face { fill: #bdb59b; stroke: #3d2f13; stroke-width: 2 }
.ticks { fill: none; stroke: #4a4536; stroke-width: 5; stroke-dasharray: 0.2 1.8 }
.stamp { fill: #2b281f; font-size: 16px; font-weight: 700 }
.scale { fill: #3c382b; font-size: 8px; text-transform: uppercase }
.slot { fill: #0b0a08 }
.drum rect { fill: #25231f }
.drum.tenths rect { fill: #8d2519 }
.drum text { fill: #f1ead6; font-size: 28px; font-weight: 600 }
.dial { color: #1f1c14; --dial-face: #d3ccb4; --dial-hand: #a32415 }
.spinner { fill: #8d2519; animation: spin 2s ease-out }
.upside_down { transform: rotate(180deg) }
.fog { fill: #d9dcd4; opacity: 0.66; filter: blur(12px) }
.door { fill: #36423f; stroke: #101615; stroke-width: 3 }
.vents { stroke: #101615; stroke-width: 4; stroke-linecap: round }
.shackle { fill: none; stroke: #a3aaa8; stroke-width: 7 }

@keyframes sweep { from { opacity: 0; translate: 2rem } }
@keyframes spin { to { rotate: 0.25turn } }
