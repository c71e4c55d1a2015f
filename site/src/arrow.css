.arrow { color: var(--chalk); --width: 4 }
.tone-plain { opacity: 0.75 }
.tone-tuba { color: var(--brass); --width: 7 }
.tone-planned { color: var(--alarm); --width: 7 }
.tone-planned .shaft { stroke-dasharray: 4 12 }

.shaft { fill: none; stroke: currentColor; stroke-width: var(--width); stroke-linecap: round }
.head { fill: currentColor; stroke: #1d4a27; stroke-width: 2; stroke-linejoin: round }
