.masthead { --chair-size: clamp(4rem, 14vw, 6rem); display: flex; align-items: center; gap: 1.25rem }
.masthead > div { display: grid; gap: 0.375rem; min-width: 0 }
h1 { font-size: clamp(1.375rem, 4vw, 2rem); overflow-wrap: anywhere }

/* Earlier remedies follow the first column, however long the list of names beside it is. */
@media (min-width: 62rem) {
  .two-columns { grid-template-rows: auto 1fr; row-gap: 0 }
  .two-columns > :global(#voices), .two-columns > :global(#backers) { grid-area: 1 / 2 / span 2 }
  .two-columns > :global(#earlier) { margin-top: 2.5rem }
}

.steps { display: grid; grid-template-columns: repeat(4, 1fr); gap: 0.375rem; margin-block: 2rem; padding: 0; list-style: none }
.steps li { margin: 0; padding-top: 0.5rem; border-top: 6px solid var(--accent); color: var(--muted-foreground); font-size: clamp(0.8125rem, 3vw, 1rem) }
.steps .reached { border-color: var(--primary) }
.steps [aria-current] { color: var(--foreground); font-weight: 700 }
