rect { fill: transparent }

.handle, .target { cursor: pointer }
.handle:hover { stroke: #fff6; stroke-width: 3 }
.handle[aria-pressed="true"] { stroke: var(--spotlight); stroke-width: 5 }

.faint { opacity: 0.45 }
.bump { fill: var(--alarm); stroke: var(--ink); stroke-width: 3 }
.target circle { fill: var(--spotlight); stroke: var(--ink); stroke-width: 3 }
