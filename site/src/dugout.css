section { display: grid; gap: 0.5rem }
h2, p { margin: 0 }

.briefing { gap: 0.2rem }
h2 { font-size: 1.45rem; color: var(--chalk); white-space: pre-wrap; overflow-wrap: anywhere }
.tip { color: var(--soft); line-height: 1.45 }

ol {
  display: grid;
  grid-template-columns: repeat(3, 1fr);
  gap: 0.4rem;
  margin: 0;
  padding: 0;
  list-style: none;
}

li {
  display: grid;
  place-items: center;
  height: 2rem;
  margin: 0;
  border: 1.5px dashed #56609a;
  border-radius: 1rem;
  background: url(/ball.svg) center / 1.2rem no-repeat;
  font-size: 0.82rem;
  white-space: nowrap;
}

li.given { border: none; background: var(--panel); color: var(--chalk) }

.buttons { display: grid; grid-template-columns: repeat(3, 1fr); gap: 0.4rem }
