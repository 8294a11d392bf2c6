@import "stet/look";

@palette { color: #17603f; gray: warm }

:root { --font-heading: Rockwell, "Roboto Slab", Georgia, "Liberation Serif", serif }

dialog { background: light-dark(#fbf5e2, #18241f) }
