.left-out { padding: 0.875rem 1rem; border: 1px solid var(--border); border-radius: var(--radius); background: var(--card) }

.has-gaps {
  border-color: color-mix(in oklab, var(--star) 35%, transparent);
  background: color-mix(in oklab, var(--star) 8%, var(--card));
}

ul { margin: 0; padding: 0 }
li { display: flex; flex-wrap: wrap; column-gap: 0.75rem; margin-top: 0.5rem }
strong { display: flex; min-width: 8rem }
