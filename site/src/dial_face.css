.rim { fill: var(--dial-face); stroke: currentColor; stroke-opacity: 0.6 }
.hand { fill: var(--dial-hand) }

text {
  fill: currentColor;
  font: 600 11.5px var(--mono);
  text-anchor: middle;
  dominant-baseline: central;
}
