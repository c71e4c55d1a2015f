/* These wait for the ball, which takes 0.6s to fall. */
.banner {
  fill: var(--brass);
  stroke: var(--ink);
  stroke-width: 14;
  stroke-linejoin: round;
  paint-order: stroke;
  font: 900 92px var(--font-heading);
  text-anchor: middle;
  transform-box: fill-box;
  transform-origin: center;
  animation: pop 0.4s 0.6s cubic-bezier(0.2, 1.6, 0.5, 1) backwards;
}

@keyframes pop { from { scale: 0 } }

.confetti { pointer-events: none }
.piece { opacity: 0; font-size: 54px; animation: burst 1.8s 0.6s cubic-bezier(0.1, 0.8, 0.3, 1) }

@keyframes burst {
  0% { translate: 0 0; opacity: 1 }
  70% { opacity: 1 }
  100% { rotate: 400deg }
}
