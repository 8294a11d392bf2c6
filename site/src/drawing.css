.drawing { position: relative; overflow: clip; background: var(--grass); user-select: none }

svg { position: absolute; inset: 0; width: 100%; height: 100%; overflow: visible; touch-action: manipulation }
.stock { pointer-events: none }
