header { display: flex; align-items: center; gap: 0.15rem }
h1 { flex: 1; margin: 0; color: var(--chalk); font-size: 1.4rem; line-height: 1.1 }
h1 span { color: var(--brass); white-space: nowrap }
button { color: var(--soft) }
button[aria-pressed]:not(:hover) { background: none }
