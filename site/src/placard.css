.placard {
  display: flex;
  justify-content: space-between;
  align-items: center;
  height: 100%;
  padding: 0 0.75rem;
  background: radial-gradient(closest-side, #4a3a2c, #201a16 80%, #0a0c0c 130%);
}

:global(.beam:has(.tag)) .placard { padding-top: var(--tag-height) }

hgroup { flex: 1; text-align: center }
h2, p { margin: 0; color: var(--ink) }
h2 { font: 600 min(3rem, 30cqh, 12.5cqw) var(--mono) }
button { width: 6rem; color: var(--guess) }
:global(.left-handed) .placard { flex-direction: row-reverse }
