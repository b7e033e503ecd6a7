main {
  display: flex;
  flex-direction: column;
  gap: 0.5rem;
  width: min(100%, 26.5rem);
  height: clamp(38.5rem, 100dvh, 54rem);
  padding: 0 0.75rem 0.75rem;
}

.beam {
  position: relative;
  flex: 1;
  min-height: 6rem;
  overflow: hidden;
  border-radius: var(--radius);
}

/* The torch's light falls off toward the edges. */
.beam::after {
  content: "";
  position: absolute;
  inset: 0;
  background:
    radial-gradient(farthest-corner at 46% 44%, #ffe9b814 20%, transparent 50%, #020607b0);
  pointer-events: none;
}

.tag {
  position: absolute;
  z-index: 1;
  margin: 0;
  padding: 0 0.7rem;
  border-radius: 0 0 var(--radius);
  background: #020607d9;
  color: var(--amber);
  font: 0.75rem/1.5rem var(--mono);
}

.hurry { right: 0; border-radius: 0 0 0 var(--radius); color: var(--ink) }

aside { width: 26rem }
aside > :global(svg) { margin-bottom: 1.5rem }
