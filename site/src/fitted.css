.fitted { display: flex; align-items: center; gap: 0.375rem; font-size: 0.9375rem }
.fitted :global(svg) { flex: none }
