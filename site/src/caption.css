strong { color: var(--brass) }
button { flex: none }
