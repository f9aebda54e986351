.bench {
  display: flex;
  flex-direction: column;
  gap: 1rem;
  padding: 1.5rem;
  border-radius: 24px;
  background: var(--note);
  box-shadow: 0 1px 3px rgb(60 30 10 / 0.15);
}

.kicker, dt {
  color: var(--primary-text);
  font-size: 0.75rem;
  font-weight: 700;
  letter-spacing: 0.12em;
  text-transform: uppercase;
}

h2 { margin-block: 0.1rem 0.4rem; font: 700 2rem / 1.1 var(--font-heading) }
.note { min-height: 3lh; font-size: 1rem }

.tally { display: flex; margin: 0; text-align: center }
.tally div { flex: 1 }
.tally div + div { border-inline-start: 1px solid var(--border) }
dd { margin: 0; font: 700 2.2rem / 1.1 var(--font-heading); font-variant-numeric: lining-nums }

.last-mug { display: grid; flex: 1; align-content: center; justify-items: center; gap: 0.5rem }
.last-mug > :last-child { min-height: 2.75rem; padding-inline: 1.25rem }
.caption { margin: 0; align-content: center; color: var(--muted-foreground); font: italic 1.05rem var(--font-heading) }
.waiting { width: clamp(4rem, 100vh - 40rem, 9rem); translate: 7% }
.eager .waiting { animation: hop 0.45s ease-out alternate 6 }

@keyframes hop { to { translate: 7% -12%; rotate: -5deg } }

/* This keeps one height whatever it says, so that the buttons stay under the pointer. */
#message {
  margin: 0;
  display: grid;
  place-content: center;
  min-height: calc(3lh + 1rem);
  padding: 0.5rem 0.9rem;
  border-radius: var(--radius);
  background: var(--paper);
  font-size: 0.95rem;
  text-align: center;
  text-wrap: balance;
}

#message.jammed { background: light-dark(#ffe1dc, #4d1712); color: light-dark(#8d140b, #ffc9c2) }

.controls { display: grid; gap: 0.5rem }
.buttons { display: flex; gap: 0.5rem }
.buttons button { flex: 1; min-height: 2.75rem; padding-inline: 0.25rem }
.twisters button { min-height: 3.25rem }
.twisters :global(svg) { width: 1.6rem; height: 1.6rem }
