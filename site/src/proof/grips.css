.grip { fill: transparent; stroke: transparent; stroke-width: 5; outline: none; cursor: grab; touch-action: none }
.grip:active { cursor: grabbing }
.grip:hover { stroke: var(--ink) }
.grip.selected { stroke: var(--ink); stroke-width: 7 }

.grip.tip:is(:hover, .related) { fill: rgb(255 255 255 / 55%); stroke: var(--ink); stroke-width: 3 }
.grip.tip.selected { stroke-width: 7 }
