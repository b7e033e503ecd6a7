.gauge { display: grid; gap: 0.4rem }
.top { display: flex; justify-content: space-between; align-items: end; gap: 0.75rem }
.gap { --figure-height: 2.5rem; display: grid; gap: 0.2rem; min-width: 0; color: var(--tone) }

dl { display: grid; flex: none; grid-template-columns: auto auto; gap: 0 0.6rem; margin: 0 }
dt, dd { margin: 0; font-size: 0.75rem; font-weight: 400; line-height: 1.15rem; text-align: end }
dt { color: var(--dim) }
dd { font-family: var(--mono) }

.bar {
  --bar-height: 1.9rem;
  position: relative;
  height: var(--bar-height);
  overflow: hidden;
  border-radius: 6px;
  background: var(--well);
  box-shadow: 0 0 0 1px var(--edge), 0 0 22px color-mix(in srgb, var(--tone) 16%, transparent);
}

.bar > div { position: absolute; inset-block: 0; transition: left 0.6s, width 0.6s }

.bar p {
  margin: 0;
  font-size: 0.8125rem;
  line-height: var(--bar-height);
  text-align: center;
  color: var(--water);
}

.water { background-color: var(--tone); box-shadow: inset 0 -22px 18px -6px #020607a0 }

.share {
  overflow: hidden;
  background-color: #122a2e;
  box-shadow: inset -1px 0 var(--well);
  font: 0.6875rem/var(--bar-height) var(--mono);
  text-align: center;
}

/* An estimate's mark lies over the part, so no background can hide it. */
.hatched::after {
  content: "";
  position: absolute;
  inset: 0;
  background: repeating-linear-gradient(135deg, #8f66e659 0 3px, transparent 3px 8px);
}

.excess { background: repeating-linear-gradient(45deg, #ff7a6b88 0 4px, #ff7a6b33 4px 8px) }

.target {
  min-width: 2px;
  background: #7bf0a226;
  box-shadow: inset 0 0 0 1px var(--good);
  border-radius: 5px;
}

@media (height < 40rem) {
  .gauge { gap: 0.25rem }
  .gap { --figure-height: 1.75rem; gap: 0.1rem }
  dt, dd { line-height: 0.9rem }
  .bar { --bar-height: 1.1rem }
}
