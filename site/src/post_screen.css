main > header, form.card { max-width: 46rem; margin-inline: auto }
#related { --gap: 0.75rem; padding: 0.875rem; border-radius: calc(var(--radius) * 1.8); background: var(--sand) }
