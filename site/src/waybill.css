.waybill { width: min(40rem, 100vw - 2rem); max-width: none; padding: 0.6rem }
.close { position: absolute; inset: 0.9rem 0.9rem auto auto; width: 2.75rem; height: 2.75rem }

.slip {
  display: grid;
  justify-items: center;
  gap: 0.9rem;
  padding: 1.75rem 0.75rem;
  text-align: center;
  border: 4px double #c39a33;
  border-radius: 0.5rem;
}

.slip > * { margin: 0 }
.slip small { padding-inline: 2.25rem; letter-spacing: 0.14em; text-transform: uppercase; overflow-wrap: anywhere }
.slip h2 { font: 700 2.2rem/1 var(--font-heading) }
.slip :global(.stars) { font-size: 3rem; line-height: 1 }
.slip :global(.earned) { display: inline-block; animation: stamp 350ms backwards }
.slip :global(.earned):nth-child(2) { animation-delay: 180ms }
.slip :global(.earned):nth-child(3) { animation-delay: 360ms }
.slip button { min-height: 2.75rem; padding-inline: 1.25rem }
.freight { font: italic 1.2rem/1.4 var(--font-heading); text-wrap: balance }

.consist { display: flex; flex-wrap: wrap; justify-content: center; gap: 0.6rem 3px; padding: 0; list-style: none }

.consist li {
  position: relative;
  margin: 0;
  padding: 0.45rem 0.55rem;
  font: 700 1rem var(--font-heading);
  color: var(--cream);
  background: #1d6a48;
  border-radius: 0.3rem;
}

/* These are the car's two wheels. */
.consist li::after {
  content: "";
  position: absolute;
  inset: auto 0 -7px;
  height: 12px;
  background: radial-gradient(circle, var(--foreground) 5px, transparent 6px) 0 0 / 50% 100%;
}

@keyframes stamp { from { scale: 2.5; opacity: 0 } }
