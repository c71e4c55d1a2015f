.share { display: grid; gap: 0.7rem; text-align: start; white-space: normal }
h2, p { margin: 0 }
h2 { white-space: pre-wrap; overflow-wrap: anywhere }
input { width: 100% }
footer, .notice { display: flex; align-items: center; gap: 0.5rem }
footer p, .notice p { flex: 1 }

.notice {
  padding: 0.5rem 0.75rem;
  border: 2px solid var(--brass);
  border-radius: 10px;
  background: var(--panel);
  color: var(--chalk);
  line-height: 1.35;
}
