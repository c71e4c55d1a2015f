nav {
  display: grid;
  grid-auto-flow: column;
  grid-auto-columns: minmax(0, 1fr);
  gap: 2px;
  padding: 5px;
  border: 2px solid #2b6b5e;
  border-radius: 10px;
  background: #15433c;
}

button {
  display: grid;
  gap: 1px;
  justify-content: stretch;
  padding: 2px;
  border-radius: 5px;
  color: #d7ebe4;
  text-align: center;
}

button:hover { background: #2b6b5e }
button[aria-current] { background: var(--brass); color: var(--ink) }

.inning { font: 700 0.8rem / 1.3 var(--font-heading) }
.medal { border-radius: 3px; background: #09211d; color: var(--chalk); line-height: 1.5rem }
.medal-unplayed { color: #6c9a90 }
.medal-at_par { color: var(--brass) }
