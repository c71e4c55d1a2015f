.ring, .cross, .ripple { fill: none; stroke: var(--brass); stroke-width: 6; stroke-linecap: round }
.ring { fill: #ffc93c33 }
.shadow { fill: #0b2410; opacity: 0.5; transition: r 0.6s }
.ripple { animation: ripple 2s ease-out infinite }
@keyframes ripple { to { scale: 1.6; opacity: 0 } }
