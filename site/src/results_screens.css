.verdict { font-size: 1.375rem; font-weight: 550; line-height: 1.3; overflow-wrap: anywhere }
.stats { display: grid; grid-template-columns: repeat(3, 1fr); column-gap: clamp(0.75rem, 3vw, 2.5rem); margin-bottom: 1.5rem }
.mix { margin-top: 1rem }
.mix p { margin-bottom: 0.375rem; color: var(--muted-foreground) }
.steps b { font-variant-numeric: tabular-nums }
