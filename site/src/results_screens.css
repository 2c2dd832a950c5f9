.verdict { font-size: 1.375rem; font-weight: 550; line-height: 1.3; overflow-wrap: anywhere }
.mix { display: grid; gap: 0.375rem }
.steps b { font-variant-numeric: tabular-nums }
