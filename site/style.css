@import "stet/look";

@palette { color: #17603f; gray: warm }

:root {
  --font-heading: Rockwell, "Roboto Slab", Georgia, "Liberation Serif", serif;
  --grass: light-dark(#a3bd74, #203733);
}

body { background: var(--grass) }
