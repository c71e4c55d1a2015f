.figure {
  --jacket: var(--scarlet);
  --number: #fff;
  stroke: var(--ink);
  stroke-width: 2;
  stroke-linejoin: round;
}

.faded { opacity: 0.6 }

.plays-mace { --jacket: var(--chalk); --number: #b51f2c }
.plays-tuba { --jacket: #2c4fc4 }

.shadow { fill: #000; opacity: 0.22; stroke: none }
.jacket, .hat { fill: var(--jacket) }
.trousers { fill: var(--chalk) }
.plume { fill: var(--number) }
.black { fill: var(--ink) }
.brass { fill: var(--brass) }
.silver { fill: #dfe5f2 }
.throat { fill: #9a6310 }
.badge-pin { fill: var(--brass); stroke: none }
.eye { fill: #fff; stroke: none }
.pupil { fill: var(--ink); stroke: none }
.smile, .stick { fill: none; stroke-linecap: round }
.stick { stroke-width: 3 }

.uniform {
  fill: var(--number);
  stroke: none;
  font: 800 29px var(--font-sans);
  text-anchor: middle;
}

.ouch path { fill: var(--alarm) }
.ouch text { fill: var(--ink); stroke: none; font: 900 27px var(--font-sans); text-anchor: middle }
