.dirt { fill: #9c6640; shape-rendering: crispEdges }
.fence { stroke: #5b3a22; stroke-width: 2; stroke-linejoin: round }
.rail { fill: #d9cdb8 }
.picket { fill: var(--chalk) }

.mascot { stroke: var(--ink); stroke-width: 2.5; stroke-linejoin: round }
.shadow { fill: #000; opacity: 0.22; stroke: none }
.pupil { fill: var(--ink) }
.mustard { fill: none; stroke: #ffd83c; stroke-width: 5; stroke-linecap: round }

.dancing { transform-origin: 0 40px; animation: dance 1.3s ease-in-out infinite alternate }
@keyframes dance {
  from { transform: rotate(-4deg) }
  to { transform: rotate(4deg) }
}
