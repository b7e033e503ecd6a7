.top { display: flex; justify-content: space-between; align-items: center; gap: 0.5rem }
h2 { margin: 0; overflow-wrap: anywhere }
button { flex: none; min-height: 2.75rem }
pre { margin: 0.5rem 0; font: 0.75rem/1.4 var(--mono); white-space: pre-wrap }
