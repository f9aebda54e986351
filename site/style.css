@import "stet/look";

@palette { color: #b8461f; gray: warm }

:root {
  --radius: 12px;
  --font-heading: "Iowan Old Style", "Palatino Linotype", Palatino, Georgia, "Liberation Serif", serif;
  --paper: light-dark(#f6ecdd, #1d1613);
  --note: light-dark(#fffaf1, #2b211c);
  --faint: light-dark(#c9b9a3, #6b5a4e);
  --bisque: #ead9c3;
  --gold: #ffc95e;
  --pick: #6fd6ff;
  --jam: #ff5c4d;
}

body { background: var(--paper) }
