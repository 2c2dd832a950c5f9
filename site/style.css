@import "stet/look";

@palette { color: #4338ca; gray: cool }

:root {
  --font-size: 0.9375rem;
  --star: light-dark(#c27c00, #f5c04a);
  --rise: light-dark(#0b7a4b, #4ad295);
  --fall: light-dark(#c0362c, #f78d84);
}

/* Korean lines break between words, and not between syllables. */
:lang(ko) { word-break: keep-all }

/* These hold what people have typed, which may have no spaces to break at. */
hgroup, .log .wrap, .left-out, .mix, .withdrawn { overflow-wrap: anywhere }

.rating-count { display: inline-block; min-width: 2.25em; font-size: 0.8125em; text-align: start }
.row-link { color: var(--primary-text); font-weight: 550 }

.rise { color: var(--rise) }
.fall { color: var(--fall) }

.stars { color: var(--star); letter-spacing: 0.08em; white-space: nowrap }

/* Each purpose has one color, wherever it's drawn. */
.for-new_phone { --purpose: light-dark(#0d8a6a, #3ecfa5) }
.for-plan_change { --purpose: light-dark(#1f78c8, #66b2f5) }
.for-setup_help { --purpose: light-dark(#7c56d6, #b29af5) }
.for-repair { --purpose: light-dark(#b07d00, #e8bd45) }
.for-billing_dispute { --purpose: light-dark(#d4541b, #f8935f) }
.for-cancellation { --purpose: light-dark(#b8296b, #f27cb0) }

.purpose { display: inline-flex; align-items: center; gap: 0.5em; white-space: nowrap; vertical-align: middle }
.purpose svg { color: var(--purpose) }

.legend { gap: 0 0.75rem; max-width: none; margin-top: 0.75rem; font-size: 0.8125rem }
.legend span::before { content: "■"; margin-inline-end: 0.3em; color: var(--purpose); font-size: 1.25em }

.lobby { --gap: 1.25rem; max-width: 28rem; margin-inline: auto; padding: clamp(1rem, 8vh, 5rem) 1rem }
.lobby > header { justify-content: space-between }
.lobby .brand { display: flex; align-items: center; gap: 0.5rem; font-weight: 650; text-decoration: none }
.account-link { text-decoration: none }

.signed-out { visibility: hidden }
.sign-in-again { width: 26rem; border: 0; background: none; box-shadow: none }
.sign-in-again[open] { display: grid; gap: 1rem }
.sign-in-again > .row { order: -1 }
.sign-in-again::backdrop { background: var(--background) }

/* A tablet's bar has no room for the app's name or the links' icons. */
@media (48rem <= width < 62rem) {
  .shell .brand span, .shell > header nav svg { display: none }
}

@media print {
  .screen-only { display: none }
}
