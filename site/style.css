@import "stet/look";

@palette { color: #17603f; gray: warm }

:root {
  --font-heading: Rockwell, "Roboto Slab", Georgia, "Liberation Serif", serif;
  --grass: #a3bd74;
  --paper: #fbf5e2;
  --alarm: #a52a1a;
}

@media (prefers-color-scheme: dark) {
  :root { --grass: #203733; --paper: #16221e; --alarm: #ff9f8f }
}

dialog { background: var(--paper) }

/* In its usual corner, a toast would cover the builder's Play button. */
:root:has(.builder) .toasts { --toasts-inset: 4.5rem auto auto 1rem }
