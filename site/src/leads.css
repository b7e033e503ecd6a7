ol { display: grid; gap: 0.5rem; margin: 0; padding: 0; list-style: none; counter-reset: lead }

li {
  position: relative;
  margin: 0;
  padding: 0.6rem 0.6rem 0.6rem 2.75rem;
  border-radius: var(--radius);
  background: var(--plate);
  counter-increment: lead;
}

li::before {
  content: counter(lead);
  position: absolute;
  left: 0.7rem;
  width: 1.4rem;
  border-radius: 50%;
  box-shadow: inset 0 0 0 1px var(--amber);
  color: var(--amber);
  font: 0.75rem/1.4rem var(--mono);
  text-align: center;
}

h3 { margin: 0; font-size: 0.875rem; font-weight: 600; line-height: 1.4rem }
p { margin: 0; font-size: 0.8125rem; color: var(--dim) }
b { margin-right: 0.3rem; font-family: var(--mono); color: var(--water) }
.digits { font: 1rem var(--mono); color: var(--ink) }
.differs { color: var(--amber); text-decoration: underline; text-underline-offset: 3px }
