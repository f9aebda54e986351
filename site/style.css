@import "stet/look";

@palette { color: #b8461f; gray: warm }

:root {
  --radius: 12px;
  --font-heading: "Iowan Old Style", "Palatino Linotype", Palatino, Georgia, "Liberation Serif", serif;
  --paper: light-dark(#f6ecdd, #1d1613);
  --note: light-dark(#fffaf1, #2b211c);
  --faint: light-dark(#c9b9a3, #6b5a4e);
  --bisque: #ead9c3;
  --gold: #ffc95e;
  --pick: #6fd6ff;
  --jam: #ff5c4d;
  --navy: #0c3348;
  --deep-red: #8d140b;
}

body { background: var(--paper) }

/* The kiln and the workshop are laid out alike, as a scene with a card beside it. Each one's own
   sheet adds to these. */
.scene { position: relative; max-height: calc(100dvh - 1rem); overflow: hidden; border-radius: 24px; user-select: none }
.scene > svg { position: absolute; inset: 0; width: 100%; height: 100% }

.side-card {
  display: flex;
  flex-direction: column;
  gap: 1rem;
  padding: 1.5rem;
  border-radius: 24px;
  background: var(--note);
  box-shadow: 0 1px 3px rgb(60 30 10 / 0.15);
}

.small-caps {
  color: var(--primary-text);
  font-size: 0.75rem;
  font-weight: 700;
  letter-spacing: 0.12em;
  text-transform: uppercase;
}
