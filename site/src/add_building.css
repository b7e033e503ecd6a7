button { min-height: 2.75rem }
.open { border: 1px dashed #35585c; background: none; color: var(--water) }
form { gap: 0.6rem }
h2, p, footer { margin: 0 }
p { color: var(--alarm); overflow-wrap: anywhere }
textarea { max-height: 35dvh; font-family: var(--mono) }
