.keypad {
  display: grid;
  grid-template: repeat(4, minmax(0, 1fr)) / repeat(4, minmax(0, 1fr));
  gap: var(--key-gap);
  height: var(--keypad-height);
  min-height: var(--least-keypad-height);
}

.zero { grid-area: 4 / 1 / 5 / 4 }
.keypad:has(.switch) .zero { grid-column-start: 2 }
.switch { grid-area: 4 / 1 }
.erase { grid-area: 1 / 4 }
.keypad .enter { grid-area: 2 / 4 / 5 }

:global(.left-handed) .erase, :global(.left-handed) .keypad .enter { grid-column: 1 }
:global(.left-handed) .switch { grid-column: 4 }
:global(.left-handed) .keypad:not(:has(.switch)) .zero { grid-column: 2 / 5 }
