section { display: grid; gap: 0.4rem }

.uniform {
  flex: none;
  margin-inline-end: 0.4rem;
  padding: 0.05rem 0.45rem;
  border-radius: 0.35rem;
  background: var(--scarlet);
  color: #fff;
  font-size: 0.8rem;
  font-weight: 700;
}

.uniform[data-plays="drum major"] { background: var(--chalk); color: #b51f2c }
.uniform[data-plays="tuba"] { background: var(--brass); color: var(--ink) }

section :global([aria-selected="true"]) { background: var(--panel) }
