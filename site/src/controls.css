rect { fill: transparent }

.handle, .target { cursor: pointer }
.handle:hover { stroke: #fff6; stroke-width: 3 }
.handle[aria-pressed="true"] { stroke: var(--spotlight); stroke-width: 5 }

.target circle { fill: var(--spotlight); stroke: var(--ink); stroke-width: 3 }
