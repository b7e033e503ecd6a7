@import "stet/look";

@palette { color: #2fd4c8 }

/* The panel is always dark, since it's read in basements. Each lamp color has one meaning. */
:root {
  --night: #050b0d;
  --well: #020607;
  --plate: #0c181b;
  --edge: #1d3438;
  --ink: #cfe6e4;
  --dim: #809f9f;
  --water: #4fe3e0;
  --good: #7bf0a2;
  --amber: #ffbd5c;
  --alarm: #ff7a6b;
  --guess: #c3a6ff;
  --mono: ui-monospace, "SF Mono", Menlo, Consolas, "DejaVu Sans Mono", monospace;
  --radius: 10px;
  --keypad-height: clamp(12.25rem, 29dvh, 15.5rem);
  --least-keypad-height: 11.75rem;
  --key-gap: 0.375rem;
}

/* On a low screen each part of the panel closes up, and the keys are as low as a thumb allows. */
@media (height < 40rem) {
  :root { --keypad-height: var(--least-keypad-height); --key-gap: 0.25rem }
}

html { background: var(--night) }

.app {
  --popover: #0f1f23;
  --muted: #0f1f23;
  --secondary: #173035;
  --accent: #173035;
  --border: var(--edge);
  display: flex;
  justify-content: center;
  align-items: center;
  gap: 3.5rem;
  min-height: 100dvh;
  color: var(--ink);
  background: radial-gradient(60rem 32rem at 50% 0, #0b2428, transparent) no-repeat var(--night);
}

button, a { touch-action: manipulation }

.caption {
  font: 500 0.6875rem/1.3 var(--mono);
  letter-spacing: 0.1em;
  text-transform: uppercase;
  color: var(--dim);
}

.key {
  height: auto;
  min-height: 2.75rem;
  padding: 0 0.5rem;
  border: 1px solid var(--edge);
  border-radius: var(--radius);
  background: linear-gradient(#112226, #0a1518);
  box-shadow: inset 0 1px #ffffff0d;
  color: var(--ink);
  font: 400 1.4rem var(--mono);
  text-shadow: 0 0 10px #4fe3e066;
  user-select: none;
}

.key.go, .key.word { font-size: 0.8125rem; letter-spacing: 0.06em; text-transform: uppercase }

.key.go:not(:disabled) {
  border-color: #ffbd5c99;
  background: linear-gradient(#3d2b0f, #251a08);
  box-shadow: 0 0 16px #ffbd5c2b;
  color: var(--amber);
  text-shadow: 0 0 10px currentColor;
}

.key:active { filter: brightness(1.6) }
.key:disabled { opacity: 0.45 }

.estimated { color: var(--guess) }

.verdict-unfinished { --tone: var(--water) }
.verdict-balanced { --tone: var(--good) }
.verdict-recheck { --tone: var(--amber) }
.verdict-alarm { --tone: var(--alarm) }

dialog { overflow-wrap: anywhere }
.toasts { --toasts-inset: auto 1rem 5.5rem auto }

/* A wide window has room for the ledger beside the panel. */
@media (width < 60rem) { .desk-only { display: none } }
@media (width >= 60rem) { .phone-only { display: none } }

@media (prefers-reduced-motion: reduce) {
  *, ::before, ::after { animation: none !important; transition: none !important }
}
