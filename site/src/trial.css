.score { display: flex; flex-wrap: wrap; align-items: center; justify-content: center; gap: 0.5rem 1rem }
.score > div { display: grid; flex: 1 1 9rem; gap: 0.375rem }
.score p { margin: 0 }
.score .muted { font-size: 0.9375rem }

.group { display: grid; gap: 0.375rem; padding-top: 0.75rem; border-top: 1px solid var(--border) }
.group h3 { display: flex; align-items: center; gap: 0.5rem; color: var(--tone); font-size: 1rem }
.group ul { display: flex; flex-wrap: wrap; gap: 0.25rem 1.25rem; margin: 0; padding: 0; padding-inline-start: 1.625rem; list-style: none }
.group li { margin: 0; overflow-wrap: anywhere }
.group li:has(q) { display: flex; flex-basis: 100%; flex-wrap: wrap; column-gap: 0.5rem }
q { color: var(--muted-foreground) }
