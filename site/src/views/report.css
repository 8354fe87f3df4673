.report { width: min(60rem, 100vw - 1rem); max-width: none; max-height: calc(100dvh - 1.5rem) }
.summary, .score { font: 1.1rem/1.35 var(--font-heading); color: var(--cream) }
.score b { color: var(--gold) }
.findings { display: grid; grid-template-columns: minmax(0, 1fr); gap: 0.75rem 1.5rem }
.who { display: grid; grid-template-columns: 1.5rem auto; align-items: center; gap: 0.5rem; white-space: nowrap }
.tallies :global(td) { padding-block: 0.3rem }

@media (width >= 1200px) {
  .report { width: min(84rem, 100vw - 3rem) }
  .findings { grid-template-columns: minmax(0, 1fr) auto }
}

/* On a phone, each animal's picture stands in for its name, so that all the figures fit. */
@media (width < 620px) {
  .report { padding-inline: 1rem }
  .who { gap: 0 }
  .name { width: 0; overflow: hidden }
  .tallies :global(:is(td, th)) { height: 1.8rem; padding: 0; font-size: 0.75rem }
  .tallies :global(th button) { gap: 0; margin-inline: 0; padding-inline: 0; font-size: 0.7rem }
}
