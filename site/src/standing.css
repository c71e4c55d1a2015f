.award { margin-inline-start: 0.5em; font-size: 1rem; line-height: 1 }
.medal-caught { color: var(--chalk) }
.medal-at_par { color: var(--brass) }
