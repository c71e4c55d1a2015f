rect, .wall { fill: transparent }

.handle { cursor: grab }
.target { cursor: pointer }

.outline { pointer-events: none }
.handle:hover + .outline { stroke: #fff6; stroke-width: 3 }
.handle[aria-pressed="true"] + .outline { stroke: var(--spotlight); stroke-width: 5 }

.faint { opacity: 0.45 }
.bump { fill: var(--alarm); stroke: var(--ink); stroke-width: 3 }
.dot { fill: var(--spotlight); stroke: var(--ink); stroke-width: 3 }
