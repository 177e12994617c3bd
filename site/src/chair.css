.chair {
  flex: none;
  width: var(--chair-size, 4rem);
  height: var(--chair-size, 4rem);
  border-radius: var(--radius);
  background: var(--sand);
  fill: none;
  stroke: color-mix(in oklab, var(--muted-foreground) 55%, var(--sand));
  stroke-width: 2;
  stroke-linecap: round;
  stroke-linejoin: round;
}

.padded { stroke-width: 4 }
.picked { stroke: var(--clay); stroke-width: 4 }
.padded.picked { stroke-width: 6 }
