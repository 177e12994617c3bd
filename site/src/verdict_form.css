.asking { border: 2px solid var(--primary) }
form { max-width: none }

.tiles label { font-weight: 600 }
.tiles label :global(svg) { width: 2.25rem; height: 2.25rem; color: var(--tone) }
.tiles label:has(:checked) { border-color: var(--tone); background: var(--tint) }

@media (max-width: 36rem) {
  .tiles { grid-template-columns: 1fr }
  .tiles label { flex-direction: row; gap: 0.75rem; padding-inline: 0.875rem; text-align: start }
  .tiles input { position: static }
}

.given {
  display: flex;
  align-items: center;
  gap: 0.625rem;
  padding: 0.875rem 1rem;
  border-radius: var(--radius);
  background: var(--tint);
  color: var(--tone);
  font-size: 1.125rem;
  font-weight: 700;
}
