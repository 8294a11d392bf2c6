.paint-0 { --paint: #c4492f }
.paint-1 { --paint: #2f6fae }
.paint-2 { --paint: #e0a025 }
.paint-3 { --paint: #7c509b }
.paint-4 { --paint: #1f8f92 }
.paint-5 { --paint: #d3688b }
.paint-6 { --paint: #8a5a36 }
.paint-7 { --paint: #56667a }
.paint-8 { --paint: #4d7f24 }

.shadow { fill: rgb(20 25 10 / 0.28) }
.buffers { stroke: #25282a; stroke-width: 7 }
.body { fill: var(--paint); stroke: color-mix(in srgb, var(--paint) 60%, black); stroke-width: 2 }
.ribs { stroke: rgb(0 0 0 / 0.16); stroke-width: 48; stroke-dasharray: 2 10 }
.board { fill: var(--cream); stroke: color-mix(in srgb, var(--paint) 60%, black); stroke-width: 1.5 }
.brass { fill: #f4c542; stroke: #7d5a10; stroke-width: 1.5 }

text { text-anchor: middle }
.car text { font: 700 20px var(--font-heading); fill: #26221c }
.upright .board, .upright text { scale: 1.2 1.14 }
.upright .board { stroke: var(--paint); stroke-width: 7; paint-order: stroke }

.coupling text {
  font: italic 700 17px var(--font-heading);
  fill: light-dark(#33290f, #ffe9a6);
  stroke: light-dark(#f7f0d5, #1b2a2a);
  stroke-width: 5;
  stroke-linejoin: round;
  paint-order: stroke;
  animation: rise 400ms cubic-bezier(0.3, 1.7, 0.6, 1);
}

.spark { fill: #ffe27a; opacity: 0; animation: spark 500ms ease-out }

.tanks { fill: #17603f; stroke: #e3b93e; stroke-width: 1.2 }
.bands { stroke: #e3b93e; stroke-width: 2 }
.cab { fill: #f1e9d2; stroke: #17603f; stroke-width: 3 }
.lamplight { fill: light-dark(transparent, rgb(255 233 160 / 0.2)); filter: blur(6px) }

@keyframes rise { from { opacity: 0; scale: 0.3 } }
@keyframes spark { from { opacity: 0.95; scale: 0.2 } }
