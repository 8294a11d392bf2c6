[role="button"] { cursor: pointer; outline: none; -webkit-tap-highlight-color: transparent }
.reach { fill: transparent; transition: fill 120ms }
:focus-visible > .reach { stroke: light-dark(#1c2b24, #fff); stroke-width: 3 }

.route { fill: none; stroke: #ffd23f; stroke-width: 9; stroke-linecap: round; transition: opacity 500ms }

.disc { fill: var(--cream); stroke: #1c2b24; stroke-width: 3; transition: scale 120ms, fill 120ms }
.arrow, .blades { fill: none; stroke: #1c2b24; stroke-linecap: round; stroke-linejoin: round }
.arrow { stroke-width: 4; transition: rotate 160ms }
.blades { stroke-width: 2.4 }
.lever .disc { fill: #ffd23f }
.lever.locked .disc { fill: #b9b6a8 }
.route.locked { opacity: 0 }
.chosen .disc { fill: #17603f; stroke: var(--cream) }
.chosen :is(.arrow, .blades) { stroke: var(--cream) }
.parting { stroke: light-dark(#1c2b24, var(--cream)); stroke-width: 2.5 }

text { text-anchor: middle; fill: var(--cream) }
.letter { font: 700 26px var(--font-heading) }
.tally { font: 600 15px var(--font-sans) }
.sign { fill: #1c3a2e; stroke: var(--cream); stroke-width: 2.5 }
[aria-current] .sign { fill: #ffd23f; stroke: #1c2b24 }
[aria-current] text { fill: #1c2b24 }

.beacon { fill: #ff7a3d; animation: pulse 700ms infinite alternate }

@keyframes pulse { to { scale: 1.25; opacity: 0.4 } }

@media (hover: hover) {
  .siding:hover .reach { fill: rgb(255 255 255 / 0.22) }
  [role="button"]:hover .disc { scale: 1.18 }
}
