.placard {
  display: flex;
  justify-content: space-between;
  align-items: center;
  height: 100%;
  padding: 0 0.75rem;
  background: radial-gradient(closest-side, #4a3a2c, #201a16 80%, #0a0c0c 130%);
}

h2 { flex: 1; margin: 0; font: 600 min(3.5rem, 36cqh) var(--mono); text-align: center }
button { width: 6rem; color: var(--guess) }
:global(.left-handed) .placard { flex-direction: row-reverse }
