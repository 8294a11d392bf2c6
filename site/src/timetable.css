.jobs { display: grid; grid-template-columns: repeat(auto-fill, minmax(min(11rem, 45%), 1fr)); gap: 0.6rem }
h3 { margin: 1.25rem 0 0.6rem; font: 700 1.2rem var(--font-heading) }

.ticket {
  display: flex;
  flex-wrap: wrap;
  align-items: baseline;
  place-content: space-between;
  gap: 0.3rem;
  padding: 0.7rem 0.8rem;
  text-align: start;
  background: rgb(190 160 80 / 0.14);
  border: 1px solid rgb(150 125 60 / 0.45);
  border-radius: 0.5rem;
}

.ticket:hover { background: rgb(190 160 80 / 0.3) }
.ticket[aria-current] { border-color: var(--primary-text); box-shadow: 0 0 0 1px var(--primary-text) }
strong { width: 100%; font: 700 1.05rem/1.15 var(--font-heading); overflow-wrap: anywhere }
.unfinished { width: 100%; font-size: 0.85rem; font-weight: 700; color: var(--primary-text) }
.unfinished span { white-space: nowrap }
.blank { border-style: dashed; border-color: var(--primary-text) }

.shelf { outline: none }
.own { display: grid; grid-template: 1fr auto / auto auto; gap: 0.15rem }
.own .ticket { grid-column: 1 / -1 }
.own .small { min-height: 2.25rem; padding-inline: 0.3rem }
