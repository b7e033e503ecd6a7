.segments { position: relative; display: block; min-width: 0 }

svg {
  display: block;
  width: auto;
  max-width: 100%;
  height: var(--figure-height);
  overflow: visible;
  filter: drop-shadow(0 0 5px color-mix(in srgb, currentColor 65%, transparent));
}

path { fill: none; stroke: currentColor; stroke-width: 2.9; stroke-linecap: round }
.unlit { opacity: 0.08 }
