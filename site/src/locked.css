.locked {
  display: grid;
  gap: 0.75rem;
  padding: 1rem;
  border: 1px dashed #c3a6ff77;
  border-radius: var(--radius);
  background: var(--well);
}

h2, p { margin: 0 }
p { color: var(--dim) }
.figure { --figure-height: 2.75rem }
button { min-height: 4rem }

@media (height < 40rem) {
  .locked { gap: 0.4rem; padding: 0.6rem 0.75rem }
  button { min-height: 2.75rem }
}
