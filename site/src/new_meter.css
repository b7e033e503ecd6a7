button { min-height: 2.75rem }
.key { flex: none; width: 6rem; color: var(--water) }
form { gap: 0.6rem }
h2, p, footer { margin: 0 }
p { color: var(--alarm) }
input { font-family: var(--mono) }
