.card { overflow-wrap: anywhere }
.about { display: grid; gap: 0.25rem; padding: 0.75rem 1rem; border-radius: var(--radius); background: var(--muted) }

.star-picker { display: grid; grid-template-columns: repeat(5, 1fr); gap: 0; padding: 0; border: 0 }
.star-picker label { display: grid; place-content: center; gap: 0; padding-block: 0.5rem; border-radius: var(--radius); color: var(--muted-foreground); cursor: pointer }
.star-picker :global(svg) { width: 2.75rem; height: 2.75rem; stroke-width: 1.25; fill: var(--fill, none) }
.star-picker label:has(:focus-visible) { outline: 2px solid var(--ring) }

/* The chosen star is lit, and so are those before it. */
.star-picker label:has(:checked), .star-picker label:has(~ label :checked) { --fill: var(--star); color: var(--star) }
