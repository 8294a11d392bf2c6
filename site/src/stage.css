.stage { position: relative; overflow: clip; background: var(--grass); user-select: none }

/* The plan is fitted to the stage, and the countryside spills over to fill the rest of it. */
svg { position: absolute; inset: 0; width: 100%; height: 100%; overflow: visible }
.moving { will-change: transform; touch-action: manipulation }
.stock { pointer-events: none }
