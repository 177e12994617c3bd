.standing { --wheel-size: 7rem; display: flex; flex-basis: 100%; align-items: center; gap: 0.75rem; padding-top: 0.5rem; border-top: 1px solid var(--border) }
.standing p { margin-block: 0.125rem; font-size: 0.9375rem; overflow-wrap: anywhere }
