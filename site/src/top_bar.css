header {
  display: flex;
  flex: none;
  align-items: center;
  margin: 0 -0.5rem calc(-1 * var(--row-gap));
}

header :global(.ghost) { min-width: 2.75rem; height: 2.75rem }

h1 {
  display: -webkit-box;
  flex: 1;
  margin: 0;
  overflow: hidden;
  overflow-wrap: anywhere;
  -webkit-box-orient: vertical;
  -webkit-line-clamp: 2;
  font: 500 0.9rem var(--mono);
  letter-spacing: 0.08em;
  text-transform: uppercase;
}
