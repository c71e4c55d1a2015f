.star { fill: #fff; opacity: 0.6 }
.mast { fill: #232850 }
.lamp { fill: #fffbe6 }
.stands { fill: #232850 }

.fan { opacity: 0.8 }
.fan.cheering { animation: cheer 0.6s ease-in-out 8 }
@keyframes cheer { 50% { transform: translateY(-12px) } }

.shirt-0 { fill: #c2434f }
.shirt-1 { fill: #4f74c9 }
.shirt-2 { fill: #e0b04a }
.shirt-3 { fill: #d9dcec }
.shirt-4 { fill: #7a5bb0 }

.wall { fill: #15433c }
.wall-top { stroke: var(--brass); stroke-width: 6 }
.seam { stroke: #0f332e; stroke-width: 3 }
.wall-sign { fill: #fff; opacity: 0.55; font: 700 24px var(--font-heading); text-anchor: middle }
.track { fill: #b9794a }

/* The mower went both ways, so the squares come in three shades. */
[class*="grass-"] { shape-rendering: crispEdges }
.grass-0 { fill: #4c9f4f }
.grass-1 { fill: #439447 }
.grass-2 { fill: #3b8940 }
