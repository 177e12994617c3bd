.welcome { display: grid; gap: 2rem 4rem; align-items: center }
.welcome h1 { font-size: clamp(2rem, 5vw, 3rem); line-height: 1.15 }
.welcome hgroup p { margin-top: 0.75rem; font-size: 1.1875rem }

@media (min-width: 56rem) {
  .welcome { grid-template-columns: 1fr 24rem; margin-top: 2.5rem }
  .door { grid-area: 1 / 2 / span 2 }
}

ol { display: grid; gap: 1.25rem; margin: 0; padding: 0; list-style: none }
li { display: flex; align-items: center; gap: 1.25rem; margin: 0 }
li p { margin: 0.25rem 0 0 }

.picture {
  --chair-size: 5.5rem;
  --wheel-size: 5.5rem;
  display: grid;
  flex: none;
  place-items: center;
  width: 6rem;
  height: 6rem;
  border-radius: calc(var(--radius) * 1.4);
  background: var(--sand);
}

.tool { width: 2.75rem; height: 2.75rem; color: var(--clay) }
