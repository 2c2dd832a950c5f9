.slopes { display: grid; grid-template-columns: minmax(0, 1fr) minmax(0, 0.7fr) minmax(0, 1fr); row-gap: 0.25rem }
h3 { margin: 0; color: var(--muted-foreground); font-size: 0.875rem }
.adjusted-heading { grid-column: 3 }

ol { display: grid; margin: 0; padding: 0 }

li {
  display: flex;
  align-items: center;
  gap: 0.625rem;
  min-width: 0;
  height: 2.5rem;
  margin-block: 0.25rem;
  padding-inline: 0.75rem;
  border: 1px solid var(--border);
  border-radius: var(--radius);
  background: var(--card);
  font-variant-numeric: tabular-nums;
}

li span { flex: 1; overflow: hidden; text-overflow: ellipsis; white-space: nowrap }

/* The lists set the height, and the drawing stretches to it. */
svg { width: 100%; height: 0; min-height: 100% }
path { fill: none; stroke: currentColor; stroke-width: 2.5; vector-effect: non-scaling-stroke }
.level { color: var(--muted-foreground) }

@media (max-width: 40rem) {
  .slopes { grid-template-columns: minmax(0, 1fr) 2.25rem minmax(0, 1fr) }
  li { gap: 0.375rem; padding-inline: 0.5rem; font-size: 0.8125rem }
}
