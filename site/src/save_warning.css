.unsaved { margin: 0; font-size: 0.8125rem; color: var(--alarm) }
