.studio {
  display: grid;
  grid-template-rows: auto 1fr;
  gap: 0.75rem;
  max-width: 84rem;
  min-height: 100dvh;
  margin: auto;
  padding: 0.9rem 1.5rem 1.5rem;
}

header { display: flex; align-items: center; gap: 0.25rem }
h1 { margin-inline-end: auto; font-size: 1.7rem; font-style: italic }

main { display: grid; grid-template-columns: 1fr 21rem; gap: 1.25rem; max-height: 58rem }
