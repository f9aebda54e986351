#totals { margin: 0 0 0.75rem; color: var(--muted-foreground) }
h3 { margin: 0.9rem 0 0.4rem; font: 700 1.15rem var(--font-heading) }

.dresser {
  --columns: 6;
  display: grid;
  grid-template-columns: repeat(var(--columns), minmax(0, 1fr));
  overflow: clip;
  border: 8px solid #7c4f2c;
  border-radius: 10px;
  background: #33231b;
}

.nook { position: relative; display: grid; grid-template-rows: auto 1fr; gap: 0; height: auto; padding: 0; border-radius: 0; outline-offset: -3px }
.nook[aria-current="true"], .nook:hover { background: radial-gradient(at 50% 35%, rgb(255 201 94 / 0.4), transparent 70%) }

.stand { display: block; margin-bottom: -3px; padding: 0.7rem 14% 0 24%; z-index: 1 }
.unfired { filter: brightness(0.72) }

.kept {
  position: absolute;
  top: 0.25rem;
  right: 0.25rem;
  z-index: 2;
  padding: 0.1rem 0.45rem;
  border-radius: 1rem;
  background: var(--pick);
  color: var(--navy);
  font-size: 0.75rem;
  font-weight: 700;
}

.tag, .bare-plank { border-top: 5px solid #a9743f; background: #7c4f2c }

.tag {
  display: grid;
  align-content: center;
  gap: 0.15rem;
  height: 100%;
  padding: 0.35rem 0.2rem;
  color: #fff6e6;
  font-size: 0.8rem;
  line-height: 1.15;
  text-align: center;
  white-space: normal;
  --faint: #b08c68;
}

#handmade { outline: none }
#handmade p { margin: 0 }

/* A cubby's three rows hold a handmade shelf's mug, its tag and its Remove button. */
.cubby {
  --remove-height: 2rem;
  --remove-color: #633d20;
  position: relative;
  display: grid;
  grid-template: auto 1fr auto / minmax(0, 1fr);
}

.cubby .nook { grid-row: span 2; grid-template-rows: subgrid }
.cubby .tag { overflow: hidden; overflow-wrap: anywhere }

.remove {
  display: flex;
  align-items: center;
  justify-content: center;
  gap: 0.3rem;
  min-height: var(--remove-height);
  border-radius: 0;
  background: var(--remove-color);
  color: #fff6e6;
  font-size: 0.75rem;
  outline-offset: -3px;
}

.remove:hover { background: var(--deep-red) }

/* This runs on from the last tag and its Remove button. It's as long as all the other columns, in
   case they're empty, and the dresser's side cuts off what isn't needed. */
.bare-plank {
  position: absolute;
  grid-row: 2 / 4;
  inset-block: 0;
  left: 100%;
  width: calc((var(--columns) - 1) * 100%);
  border-bottom: var(--remove-height) solid var(--remove-color);
  pointer-events: none;
}

@media (max-width: 46rem) {
  .dresser { --columns: 3 }
}
