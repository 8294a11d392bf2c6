.shadow { fill: rgb(15 30 10 / 0.22) }
.sunlit { fill: light-dark(rgb(255 250 190 / 0.17), rgb(190 220 255 / 0.06)) }

.oak .foliage { fill: light-dark(#5d9048, #274b3a) }
.maple .foliage { fill: light-dark(#cf8a36, #5a4730) }
.pine .foliage { fill: light-dark(#36704f, #1a4237) }

.wool { fill: light-dark(#fbf8ee, #aab6b8) }
.face { fill: light-dark(#3b3632, #101515) }
.leaves { stroke: light-dark(#8aa95c, #2a463b); stroke-width: 11; stroke-linecap: round }
.petals { stroke: light-dark(#fdf6d8, #93a36b); stroke-width: 5; stroke-linecap: round }

.water { fill: light-dark(#7dbac9, #25485e); stroke: light-dark(#cfd09a, #33483f); stroke-width: 9 }
.ripples { stroke: rgb(255 255 255 / 0.4); stroke-width: 2.5; stroke-linecap: round }

.platform { fill: light-dark(#bdb6a6, #596064) }
.edge { stroke: light-dark(#fbf5e2, #aeb4ae); stroke-width: 3 }
.benches { stroke: light-dark(#7d5532, #382b20); stroke-width: 9 }
.glow { fill: light-dark(transparent, rgb(255 220 130 / 0.26)); filter: blur(12px) }
.lamp { fill: #ffe9a6; stroke: #263029; stroke-width: 2 }

.slates .roof { fill: light-dark(#66758a, #364152) }
.tiles .roof { fill: light-dark(#b5593c, #5c352c) }
.courses { stroke: rgb(0 0 0 / 0.13); stroke-dasharray: 1.5 6 }
.chimney { fill: #2b2523; stroke: light-dark(#c98f6b, #5e4538); stroke-width: 4 }
