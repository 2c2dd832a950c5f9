.tiles { display: grid; grid-template-columns: repeat(3, 1fr); gap: 0.75rem }

.tiles button {
  padding: 1.25rem;
  border: 1px solid color-mix(in oklab, var(--purpose) 30%, transparent);
  border-radius: calc(var(--radius) * 1.5);
  background: color-mix(in oklab, var(--purpose) 8%, var(--card));
  font-size: 1.125rem;
  font-weight: 600;
}

.tiles button:hover { background: color-mix(in oklab, var(--purpose) 18%, var(--card)) }
.tiles :global(.purpose) { display: grid; gap: 1rem; white-space: normal }
.tiles :global(.purpose svg) { width: 2rem; height: 2rem }

time { min-width: 4.5rem; text-align: end }

@media (max-width: 40rem) {
  .tiles { grid-template-columns: repeat(2, 1fr) }
  .tiles button { padding: 1rem; font-size: 1rem }
}
