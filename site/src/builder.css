.builder {
  display: grid;
  grid-template: auto minmax(0, 1fr) auto / minmax(0, 1fr);
  gap: 0;
  width: 100vw;
  max-width: none;
  height: 100dvh;
  max-height: none;
  margin: 0;
  padding: 0;
  border: 0;
  border-radius: 0;
}

.builder > * { margin: 0 }

header { gap: 0.25rem; padding: 0.75rem 1.5rem }
h2 { flex: 1; margin: 0; white-space: nowrap }

.bench { display: grid; grid-template: minmax(0, 1fr) / minmax(0, 1fr) 21rem; overflow-y: auto }

.kit { display: flex; flex-direction: column; gap: 0.6rem; padding: 0.9rem 1rem; border-inline-start: var(--divider); overflow-y: auto }

/* The line keeps room for its longest message, so that the buttons don't jump as it changes. */
.guidance { display: flex; align-items: center; min-height: 3lh; margin: 0; font: 1.05rem/1.2 var(--font-heading) }
.objection { color: var(--alarm) }

.tools { display: grid; grid-template: 1fr 1fr / 1fr 1fr; gap: 0.4rem }
.tools button { min-height: 2.5rem }

.picker { flex: 1; display: flex; flex-direction: column; gap: 0.4rem; min-height: 9rem }
.picker :global(input) { width: 100% }

.picker :global([role="listbox"]) {
  flex: 1 1 0;
  grid-template-columns: repeat(3, 1fr);
  grid-auto-rows: max-content;
  align-content: start;
  max-height: none;
  margin: 0;
  padding: 0.25rem;
  background: rgb(190 160 80 / 0.14);
  overflow: auto;
}

.picker :global([role="option"]) { display: flex; align-items: baseline; gap: 0.6rem; width: auto; padding: 0.3rem; cursor: pointer }
.picker :global([role="option"]):has(small) { grid-column: 1 / -1; border-bottom: 1px solid rgb(190 160 80 / 0.6); border-radius: 0 }
.picker :global([aria-selected="true"]) { background: rgb(190 160 80 / 0.4) }

b {
  flex: none;
  width: 4.6rem;
  padding: 0.1rem 0;
  font: 700 0.95rem var(--font-heading);
  text-align: center;
  color: #26221c;
  background: var(--cream);
  border: 2px solid #8a5a36;
  border-radius: 0.3rem;
}

b:has(+ .makes) { border-color: #1d6a48; box-shadow: 0 0 0 1px #1d6a48 }
.taken { opacity: 0.45 }
.makes { font: italic 700 1rem/1.15 var(--font-heading); color: var(--primary-text); white-space: normal }

.finding { flex: 1; display: grid; align-content: center; min-height: 3rem; margin: 0 }
.finding strong { font: 700 1.25rem/1.25 var(--font-heading) }
.clearable strong { color: var(--primary-text) }

.sharing { display: grid; grid-template-columns: minmax(0, 16rem) auto auto; gap: 0.4rem }
.sharing > input { min-height: 2.75rem }
.sharing label { grid-column: 1 / -1 }

/* On an upright screen the tools go under the picture, and the words in a row above their field, where the keyboard can't cover them. */
@media (orientation: portrait) {
  .bench { grid-template: minmax(21rem, 1fr) auto / minmax(0, 1fr) }
  .kit { gap: 0.35rem; padding: 0.3rem 0.75rem 0.5rem; border-inline-start: 0; border-top: var(--divider); overflow: visible }
  .guidance { min-height: 2lh; font-size: 0.95rem; line-height: 1.1 }
  .tools { display: flex; flex-wrap: wrap; gap: 0.3rem }
  .tools button { flex: auto }
  .picker { flex-direction: column-reverse; gap: 0.2rem; min-height: 0 }
  .picker :global([role="listbox"]) { flex: none; grid: 3.3rem / auto-flow max-content; padding: 0 0.25rem; overflow-y: hidden; scrollbar-width: thin }
  .picker :global([role="option"]) { flex-direction: column; justify-content: center; align-items: center; gap: 0.1rem; padding: 0.25rem }
  .picker :global([role="option"]):has(small) { grid-column: auto; padding-inline: 0.5rem; border-bottom: 0; border-inline-end: 1px solid rgb(190 160 80 / 0.6) }
  /* A word stays in sight for as long as its compounds do, since they may be wider than the screen. */
  b { position: sticky; inset-inline: 0 }
  .picker small { font-size: 0.8rem; line-height: 1 }
  footer { flex-direction: column; align-items: stretch }
  .sharing { grid-template-columns: minmax(0, 1fr) auto auto }
}

@media (max-width: 36rem), (max-height: 30rem) {
  header { padding: 0.2rem 0.25rem 0.2rem 0.75rem }
  button { padding-inline: 0.4rem; font-size: 0.85rem }
  h2 { font-size: 1.15rem }
  :is(.tools, .sharing) :global(svg) { display: none }
  footer { padding: 0.3rem 0.75rem 0.5rem }
  .sharing .primary { min-width: 4.5rem }
  .finding { min-height: 2.3rem; line-height: 1.15 }
  .finding strong { font-size: 1rem; line-height: 1.15 }
}

@media (max-width: 23rem) {
  header button:not(.icon) :global(svg) { display: none }
  .tools button { padding-inline: 0.2rem; font-size: 0.75rem }
}
