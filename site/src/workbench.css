section { display: grid; gap: 0.4rem }
p { margin: 0 }
.verdict { color: var(--brass); font-weight: 700 }
strong { color: var(--alarm) }

input {
  width: 100%;
  background: var(--panel);
  color: var(--chalk);
  font: 700 1.15rem var(--font-sans);
}

.tools { display: grid; grid-template-columns: repeat(4, minmax(0, 1fr)); gap: 0.4rem }
.tools button { flex-direction: column; gap: 0.15rem; height: auto; padding: 0.4rem 0; font-size: 0.82rem }
.tools button[aria-pressed="true"] { background: var(--brass); color: var(--ink) }

@media (hover: hover) {
  button[aria-keyshortcuts] { position: relative }

  button[aria-keyshortcuts]::after {
    content: attr(aria-keyshortcuts) / "";
    position: absolute;
    inset: 0.2rem 0.4rem auto auto;
    opacity: 0.7;
    font-size: 0.68rem;
    text-transform: uppercase;
  }
}

.buttons { display: grid; grid-template-columns: 1fr 1fr; gap: 0.4rem }
