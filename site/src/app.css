.studio {
  display: grid;
  grid-template-rows: auto 1fr;
  gap: 0.75rem;
  max-width: 84rem;
  min-height: 100dvh;
  margin: auto;
  padding: 0.9rem 1.5rem 1.5rem;
}

header { display: flex; align-items: center; gap: 0.25rem }
h1 { margin: 0 auto 0 0; font-size: 1.7rem; font-style: italic }

main { display: grid; grid-template-columns: 1fr 21rem; gap: 1.25rem; max-height: 58rem }

/* On a narrow screen the bench goes under the kiln, which takes whatever height is left. */
@media (max-width: 50rem) {
  .studio { gap: 0.4rem; padding: 0.4rem 0.5rem 0.5rem }
  header { gap: 0 }
  h1 { font-size: min(1.35rem, 5.6vw) }
  main { grid-template: minmax(17rem, 1fr) auto / minmax(0, 1fr); gap: 0.5rem; max-height: none }
}

/* On a short screen the kiln takes the whole height, and the header goes above the bench. */
@media (max-height: 38rem) and (orientation: landscape) {
  .studio { grid-template: auto 1fr / minmax(0, 1fr) min(21rem, 56%); gap: 0.15rem 0.5rem; padding: 0.4rem 0.5rem }
  header { grid-area: 1 / 2; gap: 0 }
  h1 { font-size: min(1.2rem, 3.1vw) }
  .wide-only { display: none }
  main { display: contents }
  main > :global(.scene) { grid-area: 1 / 1 / span 2; max-height: none }
}
