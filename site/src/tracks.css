path { fill: none }

.verge, .ballast { stroke-linecap: round; stroke-linejoin: round }
.verge { stroke: light-dark(#b9c586, #2c423c); stroke-width: 96 }
.ballast { stroke: light-dark(#d3c7a8, #494f52); stroke-width: 70 }
.sleepers { stroke: light-dark(#94744f, #2a2624); stroke-width: 36; stroke-dasharray: 7 9 }
.rail-foot, .stays { stroke: light-dark(#4a4843, #17191c); stroke-width: 5 }
.rail-head { stroke: light-dark(#e4e6e4, #9fadb9); stroke-width: 1.8 }
.beam { fill: #c0392b }

.place {
  fill: light-dark(#ebe2c8, #5c6468);
  stroke: light-dark(#9b8c69, #8b969b);
  stroke-width: 1.5;
  stroke-dasharray: 6 5;
}
