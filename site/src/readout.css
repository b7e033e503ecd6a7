.readout {
  display: grid;
  grid-template-columns: 1fr auto;
  gap: 0.1rem 0.5rem;
  padding: 0.55rem 0.75rem 0.4rem;
  border: 1px solid var(--edge);
  border-radius: var(--radius);
  background: var(--well);
}

.draft { --figure-height: 2.1rem; margin-bottom: 0.15rem; color: var(--amber) }
p { margin: 0; font-size: 0.78rem; line-height: 1.3; color: var(--dim) }
.usual { text-align: end }
.preview { grid-column: 1 / -1; color: var(--ink) }
strong { font-weight: 500; color: var(--water) }
strong.unusual { color: var(--amber) }

.history { display: flex; align-items: end; justify-self: end; gap: 3px; height: 2.1rem }
.history i { width: 8px; min-height: 2px; background: #245055; transition: height 0.3s }
.history i:last-child { background: var(--amber); box-shadow: 0 0 6px var(--amber) }

@media (height < 40rem) {
  .readout { row-gap: 0; padding-block: 0.25rem 0.15rem }
  .draft { --figure-height: 1.75rem }
  .history { height: 1.75rem }
  p { line-height: 1.2 }
}
