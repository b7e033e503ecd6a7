svg { display: block; width: 100%; height: auto; overflow: visible }

.moon { fill: #cfe6e4; opacity: 0.55; filter: drop-shadow(0 0 6px #cfe6e4) }
.wall { fill: #081417; stroke: #2f6468; stroke-linejoin: round }
.pipe { stroke: #1f6d6e; stroke-width: 2 }

.supply {
  stroke: var(--water);
  stroke-width: 2;
  stroke-dasharray: 10 4;
  opacity: 0.7;
  animation: flow 4s ease-out;
}

.window { color: var(--water); fill: currentColor; filter: drop-shadow(0 0 3px currentColor) }
.window.unread { fill: #0f2428; stroke: #24494d; filter: none }
.window.unusual { color: var(--amber) }
.window.estimated { color: var(--guess) }

@keyframes flow { to { stroke-dashoffset: -28 } }
