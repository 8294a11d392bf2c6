main { display: grid; grid-template: auto minmax(11rem, 1fr) auto / minmax(0, 1fr); height: 100dvh }

.masthead { gap: 0.25rem 2rem; padding: 0.6rem 1.5rem }

hgroup { flex: 1; min-width: 0; display: grid; gap: 0 }
h1 { font: 700 0.75rem var(--font-sans); letter-spacing: 0.16em; text-transform: uppercase; color: #e9c45f }
h2 { overflow-wrap: anywhere }

.tools { display: flex; gap: 0.25rem }

.score { display: flex; gap: 1.25rem; margin: 0; text-align: center }
.score div { display: block }
.score dt { font-size: 0.7rem; letter-spacing: 0.1em; text-transform: uppercase; color: #b9cdbf }
.score dd { margin: 0; font: 700 1.5rem/1.1 var(--font-sans); font-variant-numeric: tabular-nums }

.unopened { margin: 0; padding: 0.4rem 0.75rem; text-align: center; font-weight: 700; color: var(--cream); background: #a52a1a }

.cab { background: var(--paper) }

/* The line keeps room for its longest message, so that the yard doesn't jump as it changes. */
.cab p { flex: 1; margin: 0; display: flex; align-items: center; min-height: 2lh; font: 1.25rem/1.25 var(--font-heading) }
.cab .objection { color: var(--alarm) }
.cab .row { flex-wrap: nowrap }

/* In its usual corner, a toast would cover the builder's Play button. */
.over-builder { --toasts-inset: 4.5rem auto auto 1rem }

@media (max-width: 36rem), (max-width: 52rem) and (orientation: portrait) {
  .masthead { flex-wrap: wrap; gap: 0 0.75rem; padding: 0.4rem 0.75rem 0 }
  .tools { width: 100%; justify-content: space-between; gap: 0 }
  .tools button { padding-inline: 0.4rem; font-size: 0.85rem }
  h1 { font-size: 0.6rem; letter-spacing: 0.08em }
  h2 { font-size: 1.15rem }
  .score { gap: 0.7rem }
  .score dt { font-size: 0.6rem }
  .score dd { font-size: 1.2rem }
  .cab { flex-direction: column; align-items: stretch; padding: 0.4rem 0.75rem 0.6rem }
  .unopened { font-size: 0.85rem }
  .cab p { min-height: 3lh; font-size: 1rem; line-height: 1.15 }
  .cab button { padding-inline: 0.55rem; font-size: 0.85rem }
  .cab .primary { flex: 1; min-width: 0; font-size: 1rem }
}

@media (max-height: 30rem) {
  .masthead, .cab { column-gap: 0.75rem; padding: 0.2rem 0.75rem }
  h1 { font-size: 0.6rem }
  h2, .score dd { font-size: 1.1rem }
  .unopened { padding-block: 0.1rem; font-size: 0.8rem }
  .cab p { font-size: 0.95rem }
}
