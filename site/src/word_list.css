p { margin: 0.75rem 0 }
.compounds { columns: 8rem; margin: 0; padding: 0; list-style: none; font: 1.15rem/1.6 var(--font-heading) }
li { margin: 0 }
.delivered { color: var(--primary-text) }
