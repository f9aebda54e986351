.studio {
  display: grid;
  grid-template-rows: auto 1fr;
  gap: 0.75rem;
  max-width: 84rem;
  min-height: 100dvh;
  margin: auto;
  padding: 0.9rem 1.5rem 1.5rem;
}

header { display: flex; align-items: center; gap: 0.25rem }
h1 { margin: 0 auto 0 0; font-size: 1.7rem; font-style: italic }

main { display: grid; grid-template-columns: 1fr 21rem; gap: 1.25rem; max-height: 58rem }

/* On a narrow screen the bench goes under the kiln, which takes whatever height is left. */
@media (max-width: 50rem) {
  .studio { gap: 0.4rem; padding: 0.4rem 0.5rem 0.5rem }
  h1 { font-size: 1.35rem }
  main { grid-template: minmax(17rem, 1fr) auto / minmax(0, 1fr); gap: 0.5rem; max-height: none }
}
