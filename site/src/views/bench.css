h2 { margin-block: 0.1rem 0.4rem; font: 700 2rem / 1.1 var(--font-heading) }

/* A handmade name has room for 24 of the widest letters. Anything wider still ends in an ellipsis. */
.handmade h2 { display: -webkit-box; overflow: hidden; overflow-wrap: anywhere; -webkit-box-orient: vertical; -webkit-line-clamp: 3 }
.handmade h2.long { font-size: 1.35rem }

/* Under the name is a note, or else the buttons that pass on a handmade or fired shelf. A fired
   shelf's are as high as the note that they replace, so that the score stays put. */
.note, .bench:not(.handmade) .sharing { min-height: 3lh; font-size: 1rem }
.sharing { display: flex; align-items: center; gap: 0.5rem }
.sharing > :global(button) { flex: 1 }

.tally { display: flex; margin: 0; text-align: center }
.tally div { flex: 1 }
.tally div + div { border-inline-start: 1px solid var(--border) }
dd { margin: 0; font: 700 2.2rem / 1.1 var(--font-heading); font-variant-numeric: lining-nums }

.last-mug { display: grid; flex: 1; align-content: center; justify-items: center; gap: 0.5rem }
.last-mug > :last-child { min-height: 2.75rem; padding-inline: 1.25rem }
.caption { margin: 0; align-content: center; color: var(--muted-foreground); font: italic 1.05rem var(--font-heading) }
.waiting { width: clamp(4rem, 100vh - 40rem, 9rem); translate: 7% }
.eager .waiting { animation: hop 0.45s ease-out alternate 6 }

@keyframes hop { to { translate: 7% -12%; rotate: -5deg } }

/* This keeps one height whatever it says, so that the buttons stay under the pointer. */
.advice {
  margin: 0;
  display: grid;
  place-content: center;
  min-height: calc(3lh + 1rem);
  padding: 0.5rem 0.9rem;
  border-radius: var(--radius);
  background: var(--paper);
  font-size: 0.95rem;
  text-align: center;
  text-wrap: balance;
}

.advice.jammed { background: light-dark(#ffe1dc, #4d1712); color: light-dark(var(--deep-red), #ffc9c2) }

.controls { display: grid; gap: 0.5rem }
.buttons { display: flex; gap: 0.5rem }
.buttons button { flex: 1; min-height: 2.75rem; padding-inline: 0.25rem }
.twisters button { min-height: 3.25rem }
.twisters button:enabled { background: var(--pick); color: var(--navy) }
.twisters button:enabled:hover { filter: brightness(1.08) }
.twisters :global(svg) { width: 1.6rem; height: 1.6rem }

@media (max-height: 44rem) {
  .bench { gap: 0.6rem; padding-block: 1rem }
  .waiting { display: none }
}

/* A phone, held either way. The kiln takes the room that the bench leaves, so no message may change
   the bench's size. */
@media (max-width: 50rem), (max-height: 38rem) and (orientation: landscape) {
  .bench {
    position: relative;
    display: grid;
    align-content: space-between;
    gap: 0.4rem;
    min-height: 16.5rem;
    padding: 0.75rem 1rem;
  }

  hgroup { grid-area: 1 / 1 }
  h2 { margin-block: 0 0.3rem; font-size: 1.4rem }
  .note, .bench:not(.handmade) .sharing { min-height: 2lh; font-size: 0.875rem; line-height: 1.3 }
  .sharing > :global(button) { height: 1.9rem; min-height: 0 }
  .tally { position: absolute; top: 0.75rem; right: 0.4rem }
  .tally div { flex: none; padding-inline: 0.6rem }
  dd { font-size: 1.4rem }
  .advice { height: 3.25rem; min-height: 0; padding-block: 0; font-size: 0.875rem; line-height: 1.2 }

  /* The last mug isn't drawn here, and its button takes the place of the message. */
  .last-mug:not(.eager), .waiting { display: none }
  .last-mug { justify-items: stretch }
  .last-mug > :last-child { min-height: 3.25rem }
  .eager + .advice:not(.jammed) { opacity: 0; pointer-events: none }

  /* A jam's message then takes the place of the note. */
  .eager + .advice { grid-area: 1 / 1; align-self: end; height: auto; padding-block: 0.2rem }
  .bench:has(.eager + .jammed) .note { visibility: hidden }

  .controls { gap: 0.15rem }
  .twisters button { min-height: 2.75rem }
  .buttons .ghost { min-height: 2.5rem }

  /* A handmade shelf's name takes the place of the kicker, and its buttons that of the note. */
  .handmade { grid-template-columns: minmax(0, 1fr) }
  .handmade hgroup { display: grid; grid-template: 3.25rem 1.9rem / minmax(0, 1fr); align-items: center; gap: 0.15rem }
  .handmade .kicker { display: none }
  .handmade h2 { max-height: 3.25rem; margin: 0 7.25rem 0 0; font-size: 1.3rem }
  .handmade h2.long { font-size: 0.95rem }

  /* So once there's room, its message goes beside the last mug's button. */
  .handmade .eager { grid-area: 2 / 1; justify-self: end; width: 6rem }
  .handmade .eager > :last-child { padding-inline: 0.4rem; line-height: 1.15; white-space: normal }
  .handmade .eager + p.advice { grid-area: 2 / 1; height: 3.25rem; margin-right: 6.3rem; padding: 0 0.3rem; font-size: 0.75rem; opacity: 1 }
}

/* Held sideways, the message stays in sight while there's room, in place of the note. */
@media (max-height: 38rem) and (orientation: landscape) {
  .bench { padding: 0.6rem 0.75rem 0.4rem }
  .tally { top: 0.6rem }
  .eager + .advice:not(.jammed) { opacity: 1 }
  .bench:has(.eager) .note { visibility: hidden }
}
