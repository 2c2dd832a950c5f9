.choices { display: grid; grid-template-columns: 1fr 1fr; gap: 0.5rem }
.choices button { justify-content: start; min-height: 2.75rem }
.choices button[aria-pressed=true] { border-color: var(--primary); box-shadow: 0 0 0 1px var(--primary) }
