.findings {
  display: grid;
  flex: 1;
  grid-template-columns: minmax(0, 1fr);
  grid-auto-rows: max-content;
  gap: 0.7rem;
  min-height: 0;
  padding: 0.9rem;
  overflow-y: auto;
  border: 1px solid color-mix(in srgb, var(--tone) 40%, transparent);
  border-radius: var(--radius);
  outline: none;
  background:
    linear-gradient(color-mix(in srgb, var(--tone) 12%, transparent), transparent 7rem)
    var(--well);
}

h2 {
  margin: 0;
  font: 500 1.25rem var(--mono);
  letter-spacing: 0.08em;
  text-transform: uppercase;
  color: var(--tone);
  text-shadow: 0 0 14px var(--tone);
}

p { margin: 0 }
.remarks { margin: 0; padding-left: 1.1rem; font-size: 0.8125rem; color: var(--dim) }
.remarks:not(:has(li)) { display: none }
.next { display: flex; flex: none; gap: 0.375rem; height: 3.75rem }
.next .word { padding: 0 1rem }
.next .go { flex: 1 }

.next:has(> :nth-child(3)) .key {
  flex: 1;
  padding: 0 0.5rem;
  white-space: normal;
  text-align: center;
}
