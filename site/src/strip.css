.caption {
  display: flex;
  align-items: center;
  gap: 0.75rem;
  min-height: var(--caption-height);
  padding: 0.4rem 1rem;
  border-radius: 0 0 14px 14px;
  background: var(--panel);
  color: var(--chalk);
}

p { flex: 1; margin: 0; line-height: 1.35 }

@media (max-width: 30rem) {
  .caption { padding-inline: 0.7rem }
  p { font-size: 0.82rem; line-height: 1.25 }
}
