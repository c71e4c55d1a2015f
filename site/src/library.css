dialog.library { width: min(50rem, 100% - 1rem) }
header { display: flex; align-items: center; justify-content: space-between; margin-bottom: 0.5rem }
h2 { margin: 0; outline: none }
.title { color: var(--chalk); font-weight: 700; white-space: pre-wrap; overflow-wrap: anywhere }
.standing { white-space: normal }
.actions { display: flex; justify-content: end; gap: 0.3rem }
