main { display: grid; gap: 1.1rem; width: min(100%, 32rem); padding: 1.25rem 1rem 2rem }

h1 {
  margin: 0 0 0.4rem;
  font: 500 1.35rem var(--mono);
  letter-spacing: 0.04em;
  text-transform: uppercase;
  color: var(--water);
  text-shadow: 0 0 14px #4fe3e088;
}

p { margin: 0; color: var(--dim) }
.missing { color: var(--alarm) }
ul { display: grid; gap: 0.5rem; margin: 0; padding: 0; list-style: none }
li { margin: 0 }

a {
  display: flex;
  align-items: center;
  gap: 0.5rem;
  padding: 0.7rem 0.6rem 0.7rem 0.9rem;
  border: 1px solid var(--edge);
  border-radius: var(--radius);
  background: var(--plate);
  color: var(--ink);
  text-decoration: none;
}

a:hover { border-color: var(--tone) }
small { display: block; color: var(--dim); font-size: 0.75rem }
.name { flex: 1; overflow-wrap: anywhere }
.standing { font: 0.8125rem/1.5 var(--mono); color: var(--tone); text-align: end }
.standing.waiting { color: var(--dim) }
footer { display: grid; justify-items: center; gap: 0.5rem }
.own { display: flex; justify-content: end }
.own button { min-height: 2.75rem; color: var(--dim) }
