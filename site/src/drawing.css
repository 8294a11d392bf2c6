.drawing { position: relative; overflow: clip; background: var(--grass); user-select: none }

svg { position: absolute; inset: 0; width: 100%; height: 100%; overflow: visible; touch-action: manipulation }
.stock { pointer-events: none }

rect { fill: transparent; transition: fill 120ms }
.target rect { fill: rgb(255 255 255 / 0.3); stroke: var(--cream); stroke-width: 2.5; stroke-dasharray: 7 6 }
.held rect { fill: #ffd23f; stroke: #1c2b24; stroke-width: 2.5 }
.berth:focus-visible rect { stroke: light-dark(#1c2b24, #fff); stroke-width: 5; stroke-dasharray: none }
.berth { touch-action: none }

.carried {
  position: fixed;
  translate: -50% -110%;
  padding: 0.2rem 0.7rem;
  font: 700 1.2rem var(--font-heading);
  color: #26221c;
  background: var(--cream);
  border: 4px solid #ffd23f;
  border-radius: 0.4rem;
  box-shadow: 0 0.3rem 0.6rem rgb(20 25 10 / 0.4);
  pointer-events: none;
}

@media (hover: hover) {
  .berth:not(.held):hover rect { fill: rgb(255 210 63 / 0.6) }
}
