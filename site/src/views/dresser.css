#totals { margin: 0 0 0.75rem; color: var(--muted-foreground) }
h3 { margin: 0.9rem 0 0.4rem; font: 700 1.15rem var(--font-heading) }

.dresser {
  display: grid;
  grid-template-columns: repeat(6, minmax(0, 1fr));
  overflow: clip;
  border: 8px solid #7c4f2c;
  border-radius: 10px;
  background: #33231b;
}

.nook { position: relative; display: grid; grid-template-rows: auto 1fr; gap: 0; height: auto; padding: 0; border-radius: 0; outline-offset: -3px }
.nook[aria-current="true"], .nook:hover { background: radial-gradient(at 50% 35%, rgb(255 201 94 / 0.4), transparent 70%) }

.stand { display: block; margin-bottom: -3px; padding: 0.7rem 14% 0 24%; z-index: 1 }
.unfired { filter: brightness(0.72) }

.kept {
  position: absolute;
  top: 0.25rem;
  right: 0.25rem;
  z-index: 2;
  padding: 0.1rem 0.45rem;
  border-radius: 1rem;
  background: var(--pick);
  color: #0c3348;
  font-size: 0.75rem;
  font-weight: 700;
}

.tag, .bare-plank { border-top: 5px solid #a9743f; background: #7c4f2c }

.tag {
  display: grid;
  align-content: center;
  gap: 0.15rem;
  height: 100%;
  padding: 0.35rem 0.2rem;
  color: #fff6e6;
  font-size: 0.8rem;
  line-height: 1.15;
  text-align: center;
  white-space: normal;
  --faint: #b08c68;
}

#handmade { outline: none }
#handmade p { margin: 0 }
.cubby { display: grid; grid-template: 1fr auto / minmax(0, 1fr) }
.cubby .tag { overflow: hidden; overflow-wrap: anywhere }

.remove {
  display: flex;
  align-items: center;
  justify-content: center;
  gap: 0.3rem;
  min-height: 2rem;
  border-radius: 0;
  background: #633d20;
  color: #fff6e6;
  font-size: 0.75rem;
  outline-offset: -3px;
}

.remove:hover { background: #8d140b }

/* This runs on from the last tag and its Remove button, and the dresser's side cuts it off. */
.bare-plank { position: absolute; grid-row: 2 / 3; inset: 0 -500% -2rem 100%; border-bottom: 2rem solid #633d20; pointer-events: none }

@media (max-width: 46rem) {
  .dresser { grid-template-columns: repeat(3, minmax(0, 1fr)) }
}
