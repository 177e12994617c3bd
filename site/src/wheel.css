.wheel { --size: var(--wheel-size, 9.5rem); display: grid; flex: none; place-items: center; width: var(--size) }
.wheel > * { grid-area: 1 / 1 }
svg { width: var(--size); height: var(--size); fill: none }
p { display: grid; margin: 0; line-height: 1.05; text-align: center }
strong { font-size: calc(var(--size) * 0.19) }
span { color: var(--muted-foreground); font-size: max(0.6875rem, calc(var(--size) * 0.09)) }

.spoke, .hub { stroke: var(--input); stroke-opacity: 0.45; stroke-width: 0.8 }
.mark { fill: var(--foreground); stroke: var(--foreground); stroke-width: 1.5; stroke-linejoin: round }

/* A piece that isn't a yes or a no is thinner, so the wheel doesn't rest on color alone. */
.tire { stroke-width: 11 }
.worked { stroke: var(--success-mark) }
.failed { stroke: var(--destructive) }
.not_reached { stroke: var(--warning-mark); stroke-width: 6 }
.missing { stroke: var(--input); stroke-width: 2.5 }
