.plot { fill: transparent; cursor: pointer }
.plot:hover { fill: #ffffff1f }

.held { fill: var(--spotlight); opacity: 0.5 }
.tether { stroke: var(--spotlight); stroke-width: 26; stroke-linecap: round; opacity: 0.3 }

#cursor { fill: none; stroke: var(--spotlight); stroke-width: 5; pointer-events: none }
