.dial-pad {
  display: grid;
  grid-template-rows: 1fr auto auto;
  align-items: center;
  gap: 0.5rem;
  height: var(--keypad-height);
  min-height: var(--least-keypad-height);
}

.dials, .keys { display: grid; grid-template-columns: repeat(4, minmax(0, 1fr)) }
.keys { gap: var(--key-gap); height: 3.5rem }
.enter { grid-column: span 2 }
p { margin: 0; font-size: 0.75rem; line-height: 1.2; text-align: center; color: var(--dim) }

.knob {
  --dial-face: var(--plate);
  --dial-hand: var(--amber);
  position: relative;
  border-radius: 50%;
  box-shadow: 0 0 14px #4fe3e020;
  color: #8fd6d4;
  cursor: grab;
  touch-action: none;
  user-select: none;
}

.knob.unset { --dial-hand: #5d7c7e }
.knob.held { cursor: grabbing }
svg { display: block; width: 100%; height: auto }

.loupe {
  position: absolute;
  bottom: 118%;
  border-radius: 50%;
  box-shadow: 0 0 18px 6px var(--well);
  scale: 1.2;
  pointer-events: none;
}

:global(.left-handed) .enter { order: -1 }

/* There's little room above the dials here, so the copy stays beside her entry, below the meter. */
@media (height < 40rem) {
  .dial-pad { grid-template-rows: auto 1fr auto; gap: 0.25rem }
  .keys { height: 2.75rem }
  p { order: -1 }
  .dials { position: relative }
  .knob { position: static }
  .loupe { right: 0; bottom: calc(100% + 0.25rem); width: 6rem; scale: none }
}
