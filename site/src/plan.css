.lit { fill: var(--spotlight); opacity: 0.35 }
.trail { stroke: var(--spotlight); stroke-width: 26; stroke-linecap: round; opacity: 0.22 }

.ghosts { pointer-events: none }
.ghost-mark circle { fill: var(--spotlight); stroke: var(--ink); stroke-width: 3 }
.ghost-mark text { fill: var(--ink); font: 800 32px var(--font-sans); text-anchor: middle }
.ghost-mark.tuba circle { fill: var(--brass) }
.ghost-mark.blocked circle { stroke: var(--alarm); stroke-width: 9 }
