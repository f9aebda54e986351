.toolbox { min-width: 0 }

p { margin: 0 }

h2 { margin: 0; font: 700 2rem / 1.1 var(--font-heading) }
input { width: 100%; min-width: 0; height: 2.75rem; font: 700 1.2rem var(--font-heading) }

.tools, .buttons { display: flex; gap: 0.4rem }
.tools button { flex: 1; flex-direction: column; gap: 0.3rem; height: 4.25rem; padding: 0; font-size: 0.8rem }
.tools :global(svg) { width: 1.6rem; height: 1.6rem }
.tools [aria-pressed="true"] { background: var(--pick); color: var(--navy) }

.note { min-height: 2lh; color: var(--muted-foreground); font-size: 1rem }

.buttons { gap: 0 }
.buttons button { flex: auto; min-height: 2.75rem; padding-inline: 0.25rem }

.appraisal {
  display: grid;
  flex: 1;
  place-content: center;
  justify-items: center;
  gap: 0.3rem;
  padding-inline: 0.6rem;
  border-radius: var(--radius);
  background: var(--paper);
  text-align: center;
  text-wrap: balance;
}

.last-mug { width: clamp(3.5rem, 100vh - 44rem, 8rem); translate: 7% }
#worth { font: italic 1.3rem / 1.15 var(--font-heading) }
.playable { background: light-dark(#ffeab8, #47340f) }
.playable #worth { font: 700 2.2rem / 1.1 var(--font-heading); font-variant-numeric: lining-nums }
#refusal { color: light-dark(var(--deep-red), #ffc9c2); font-size: 0.95rem }

.offers { display: flex; flex: none; align-items: center; justify-content: center; gap: 0.4rem; height: 2.75rem }
.offers > :global(button) { flex: 1; height: 100% }
.caption { color: var(--muted-foreground); font: italic 0.95rem / 1.2 var(--font-heading); text-align: center }

@media (max-height: 48rem) {
  .toolbox { gap: 0.6rem; padding-block: 1rem }
  .last-mug { display: none }
}

/* A phone, held either way. As on the kiln's bench, no message may change the size of anything. */
@media (max-width: 50rem), (max-height: 38rem) and (orientation: landscape) {
  .toolbox { gap: 0.3rem; height: 16.5rem; padding: 0.6rem 0.75rem }
  label { display: flex; align-items: center; gap: 0.6rem }
  input { height: 2.25rem; min-height: 0; font-size: 1.1rem }
  .tools { gap: 0.25rem }
  .tools button { gap: 0; height: 2.75rem; line-height: 1.2 }
  .tools :global(svg) { width: 1.15rem; height: 1.15rem }
  .note, .last-mug { display: none }
  h2 { position: absolute; clip-path: inset(50%) }
  .buttons button { min-height: 2.5rem }
  .offers { height: 2.5rem }
  .appraisal { gap: 0; min-height: 0 }
  #worth { font-size: 1.05rem }
  .playable #worth { font-size: 1.4rem }
  #refusal { font-size: 0.8rem; line-height: 1.1 }
}

@media (max-height: 38rem) and (orientation: landscape) {
  .toolbox { height: auto }
}
