figure { margin: 0 0 1rem; padding: 0.5rem 1rem 0.75rem; text-align: center; background: var(--grass); border-radius: 0.5rem }
figure svg { width: min(28rem, 100%); margin-inline: auto }
figcaption { margin: 0; color: var(--foreground); font: italic 1.05rem var(--font-heading) }

.sides { display: flex; flex-wrap: wrap; align-items: start; gap: 1.25rem 2.5rem }
ul { flex: 1 20rem; display: grid; gap: 0.7rem; margin: 0; padding: 0; list-style: none; font: 1.1rem/1.35 var(--font-heading) }
h3 { margin: 1.5rem 0 0.7rem; font: 700 1.2rem var(--font-heading) }

/* A phone has no keys, but a narrow or zoomed window does. */
@media (hover: none) and (max-width: 36rem) {
  .keys { display: none }
}
