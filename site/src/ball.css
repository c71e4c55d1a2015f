.flight { fill: none; stroke: #fff9; stroke-width: 4; stroke-dasharray: 0 13; stroke-linecap: round }
.stop { fill: var(--chalk); stroke: var(--ink); stroke-width: 2 }

.ball { transition: translate 0.6s ease-in-out, scale 0.6s; pointer-events: none }
.ball-caught, .ball-dropped { scale: 0.8; transition-timing-function: cubic-bezier(0.5, 0, 1, 0.6) }
.hide { fill: var(--chalk); stroke: var(--ink); stroke-width: 2.5 }
.seam { fill: none; stroke: var(--scarlet); stroke-width: 4; stroke-dasharray: 3 2.5 }

.ball-in_play .spin { animation: spin 2.5s linear infinite }
@keyframes spin { to { rotate: 360deg } }

.ball-caught .bounce { --height: -26px; animation: bounce 0.5s 0.6s }
.ball-dropped .bounce { --height: -90px; animation: bounce 0.9s 0.6s }
@keyframes bounce {
  0%, 60%, 100% { translate: 0 0; animation-timing-function: ease-out }
  30% { translate: 0 var(--height); animation-timing-function: ease-in }
  80% { translate: 0 calc(var(--height) / 3); animation-timing-function: ease-in }
}
