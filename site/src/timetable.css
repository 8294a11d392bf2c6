.jobs { display: grid; grid-template-columns: repeat(auto-fill, minmax(min(11rem, 45%), 1fr)); gap: 0.6rem }
h3 { margin: 1.25rem 0 0.6rem; font: 700 1.2rem var(--font-heading) }

/* Stet's look has a .card of its own. */
.yard-card {
  display: flex;
  flex-wrap: wrap;
  align-items: baseline;
  place-content: space-between;
  gap: 0.3rem;
  padding: 0.7rem 0.8rem;
  text-align: start;
  background: rgb(190 160 80 / 0.14);
  border: 1px solid rgb(150 125 60 / 0.45);
  border-radius: 0.5rem;
}

.yard-card:hover { background: rgb(190 160 80 / 0.3) }
.yard-card[aria-current] { border-color: var(--primary-text); box-shadow: 0 0 0 1px var(--primary-text) }
strong, .note b { width: 100%; font: 700 1.05rem/1.15 var(--font-heading); overflow-wrap: anywhere }
.unfinished { width: 100%; font-size: 0.85rem; font-weight: 700; color: var(--primary-text) }
.unfinished span { white-space: nowrap }
.build { border-style: dashed; border-color: var(--primary-text) }

.unseen { visibility: hidden }

.shelf, .own { outline: none }
.own { position: relative; display: grid; grid-template: 1fr auto / auto auto; gap: 0.15rem }
.own .yard-card { grid-column: 1 / -1 }
.own .small { min-height: 2.25rem; padding-inline: 0.3rem }

/* Undo is where Remove was, so a second press there can't lose anything. */
.own:has(.note) { grid-template-columns: 1fr 1fr }
.undo { grid-column: 2 }

.note {
  position: absolute;
  grid-area: 1 / 1 / 2 / -1;
  inset: 0;
  display: grid;
  align-content: start;
  gap: 0.3rem;
  margin: 0;
  padding: 0.7rem 0.8rem;
  border: 1px dashed rgb(150 125 60 / 0.7);
  border-radius: 0.5rem;
}

.note span { font-size: 0.85rem }
