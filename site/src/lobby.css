.lobby { display: grid; grid-template-columns: 1fr 1fr; gap: 0.4rem }
.lobby > button { background: var(--panel) }
.lobby > button:hover { background: #323d78 }
