main {
  --row-gap: 0.5rem;
  display: flex;
  flex-direction: column;
  gap: var(--row-gap);
  width: min(100%, 26.5rem);
  height: clamp(32rem, 100dvh, 54rem);
  padding: 0 0.75rem 0.75rem;
}

.controls { display: contents }

.beam {
  --tag-height: 1.5rem;
  container-type: size;
  position: relative;
  flex: 1;
  min-height: 3.5rem;
  overflow: hidden;
  border-radius: var(--radius);
}

/* The torch's light falls off toward the edges. */
.beam::after {
  content: "";
  position: absolute;
  inset: 0;
  background:
    radial-gradient(farthest-corner at 46% 44%, #ffe9b814 20%, transparent 50%, #020607b0);
  pointer-events: none;
}

.tag {
  position: absolute;
  top: 0;
  z-index: 1;
  margin: 0;
  padding: 0 0.7rem;
  border-radius: 0 0 var(--radius);
  background: #020607d9;
  color: var(--amber);
  font: 0.75rem/var(--tag-height) var(--mono);
}

.hurry { right: 0; border-radius: 0 0 0 var(--radius); color: var(--ink) }

aside { width: 26rem; max-height: 100dvh; overflow: hidden auto }
aside > :global(svg) { margin-bottom: 1.5rem }

@media (height < 40rem) {
  main { --row-gap: 0.25rem; padding-bottom: 0.25rem }
}

/* On a phone that's held sideways, the controls take the half that's under her thumb. */
@media (height < 32rem) and (width >= 35rem) {
  main {
    --half: min(50vw, 26rem);
    position: relative;
    flex: none;
    align-self: start;
    width: calc(2 * var(--half));
    height: max(18rem, 100dvh);
    padding-inline: 0.75rem var(--half);
  }

  .controls {
    --keypad-height: clamp(var(--least-keypad-height), 100dvh - 6.5rem, 17rem);
    position: absolute;
    inset: 0.25rem 0.75rem 0.25rem calc(var(--half) + 0.75rem);
    display: flex;
    flex-direction: column;
    justify-content: end;
    gap: var(--row-gap);
  }

  main.left-handed { padding-inline: var(--half) 0.75rem }
  .left-handed .controls { inset-inline: 0.75rem calc(var(--half) + 0.75rem) }
}

/* A window that's just as low, but wide, has to leave room for the ledger. */
@media (height < 32rem) and (width >= 60rem) {
  main { --half: min(30vw, 26rem) }
}
