@import "stet/look";

@palette { color: #17603f; gray: warm }

:root {
  --font-heading: Rockwell, "Roboto Slab", Georgia, "Liberation Serif", serif;
  --grass: #a3bd74;
  --paper: #fbf5e2;
  --alarm: #a52a1a;
  --livery: #16332a;
  --cream: #fffaea;
  --divider: 3px solid var(--livery);
}

@media (prefers-color-scheme: dark) {
  :root { --grass: #203733; --paper: #16221e; --alarm: #ff9f8f }
}

dialog { background: var(--paper) }

/* The game and the builder each have these two bars. :where lets their own sheets override any of this. */
:where(.top-bar, .bottom-bar) { display: flex; flex-wrap: nowrap; align-items: center }

:where(.top-bar) { color: var(--cream); background: var(--livery); border-bottom: 3px solid #d9ac3a }
:where(.top-bar) h2 { font: 700 1.6rem/1.25 var(--font-heading) }
:where(.top-bar) button { color: inherit }

:where(.bottom-bar) { gap: 0.4rem 1.5rem; padding: 0.7rem 1.5rem; border-top: var(--divider) }
:where(.bottom-bar) button { min-height: 2.75rem }
:where(.bottom-bar) .primary { min-width: 8.5rem; font-size: 1.05rem }
