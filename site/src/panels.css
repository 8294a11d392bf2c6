.panel { width: min(56rem, 100vw - 1rem); max-width: none; max-height: 92dvh; margin-block: 4dvh auto }
header { display: flex; align-items: center; justify-content: space-between; margin-bottom: 0.75rem }
h2 { margin: 0; font: 700 1.7rem var(--font-heading) }

/* Remove can make this list longer, and a scroll bar that came then would move its cards. */
.panel-yards { scrollbar-gutter: stable }
