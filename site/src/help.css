.help { display: grid; gap: 0.7rem; line-height: 1.45 }
h2, p, ol { margin: 0 }
h2 { outline: none }
ol { display: grid; gap: 0.45rem; padding-inline-start: 1.3rem; color: var(--soft) }
li { margin: 0 }
li::marker { color: var(--brass); font-weight: 700 }
strong { color: var(--chalk) }
.help :global(dl.shortcuts) { display: grid; grid-template-columns: 1fr 1fr; gap: 0 2rem; margin: 0 }
