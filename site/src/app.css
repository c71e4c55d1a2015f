main {
  --caption-height: 5.5rem;
  display: grid;
  grid-template-columns: minmax(0, 44rem);
  justify-content: center;
  align-content: start;
  gap: 1rem;
  min-height: 100dvh;
  padding: 0.75rem 0.5rem 2rem;
}

.before, .after { display: grid; align-content: start; gap: 1rem; padding-inline: 0.4rem }

/* The field is square and doesn't scroll under a finger, so it mustn't fill a low window. */
.ballpark {
  place-self: start center;
  width: min(100%, max(15rem, 100svh - var(--caption-height)));
  border-radius: 14px;
  box-shadow: 0 12px 48px #0008;
}

/* In a wide window the field is as large as the height allows, and the rest goes beside it. */
@media (min-width: 50rem) and (orientation: landscape) {
  main {
    --caption-height: 4.75rem;
    --field-size: clamp(22rem, 100dvh - var(--caption-height) - 2rem, 62rem);
    grid-template-columns: minmax(0, var(--field-size)) 23.5rem;
    grid-template-rows: auto 1fr;
    align-content: stretch;
    gap: 1rem 1.75rem;
    padding: 1rem;
  }

  .ballpark { grid-area: 1 / 1 / 3 / 2; position: sticky; top: 1rem; width: 100% }
}

/* A low window has no room under the field, so the caption stays in view beside it. */
@media (min-width: 50rem) and (orientation: landscape) and (max-height: 36rem) {
  main { --field-size: calc(100dvh - 1rem); gap: 0.75rem 1rem; padding: 0.5rem }
  .ballpark { display: contents }
  .before { grid-area: 1 / 2; gap: 0.5rem }
  .after { grid-area: 2 / 2; padding-bottom: calc(var(--caption-height) + 2rem) }

  .ballpark > :global(:is(#field, .caption)) { position: sticky; border-radius: 14px }
  .ballpark > :global(#field) { grid-area: 1 / 1 / 3 / 2; align-self: start; top: 0.5rem }

  .ballpark > :global(.caption) {
    grid-area: 1 / 2 / 3 / 3;
    align-self: end;
    bottom: 0.5rem;
    z-index: 1;
    box-shadow: 0 0.5rem 0 0.5rem var(--night);
  }

  /* Whatever takes the focus is scrolled clear of the caption. */
  .before :global(*), .after :global(*) { scroll-margin-bottom: calc(var(--caption-height) + 2rem) }
}
