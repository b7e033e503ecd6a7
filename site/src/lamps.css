nav {
  display: flex;
  flex: none;
  background: linear-gradient(var(--edge), var(--edge)) 0 0.8rem / 100% 2px no-repeat;
}

.lamp {
  --glow: var(--water);
  display: grid;
  flex: 1;
  place-items: center;
  align-content: start;
  gap: 0.2rem;
  min-width: 0;
  height: 2.75rem;
  padding: 0.35rem 0 0;
  border-radius: 8px;
  background: none;
  color: var(--dim);
  font: 0.6875rem var(--mono);
}

i {
  width: 1rem;
  height: 1rem;
  border-radius: 50%;
  background: var(--glow);
  box-shadow: 0 0 9px var(--glow);
  color: var(--night);
  font: 700 0.75rem/1rem var(--mono);
  text-align: center;
}

.unread i { background: var(--well); box-shadow: inset 0 0 0 1.5px #35585c }
.unusual, .corrected { --glow: var(--amber) }
.confirmed { --glow: var(--good) }
.estimated { --glow: var(--guess) }

.on-walk i {
  outline: 2px solid var(--amber);
  outline-offset: 2px;
  animation: beckon 1s 4 alternate;
}

.result { align-content: center; padding: 0; background: var(--plate); font-size: 1rem }
.result:not(:disabled) { color: var(--tone) }
.lamp:disabled { opacity: 1; color: #4c6668 }
.lamp[aria-current] { box-shadow: inset 0 0 0 1px #ffbd5c88; color: var(--amber) }

/* The flag stays at the end of a row that scrolls, and the next lamp shows beside the current one. */
.long { overflow: auto hidden; scroll-padding-inline: 2.75rem 5.5rem; scrollbar-width: thin }
.long .lamp { flex: 1 0 auto; min-width: 2.75rem }
.long .result { position: sticky; right: 0 }
span { max-width: 100%; overflow: hidden; white-space: nowrap }

@keyframes beckon { to { outline-color: #ffbd5c33 } }
