.kiln {
  background: url(/bricks.svg) center, #2a1711;
  box-shadow: inset 0 0 120px 20px rgb(0 0 0 / 0.6);
  -webkit-tap-highlight-color: transparent; /* It hears clicks, so a phone might flash all of it. */
}

svg { touch-action: none }

/* The fire is behind the shelf, and its haze is in front. */
.fire, .haze { position: absolute; inset: 0; opacity: 0; pointer-events: none }
.fire { background: url(/bricks.svg) center, radial-gradient(#ffd978 15%, #ff7a1a 55%, #a81d08) }
.haze { background: radial-gradient(#ff5a00, #e61e00 70%); mix-blend-mode: screen }

.stage-heating .fire { opacity: 1; transition: opacity 2.5s ease-in }
.stage-heating .haze { opacity: 0.7; transition: opacity 2.5s ease-in }
:is(.stage-cooling, .stage-done) .fire { opacity: 0.13; transition: opacity 2s }
.stage-cooling .haze { transition: opacity 1.4s }

.spark {
  position: absolute;
  top: 100%;
  width: 5px;
  height: 9px;
  border-radius: 50%;
  background: #fff3c4;
  box-shadow: 0 0 10px 3px #ff9a2e;
  opacity: 0;
  pointer-events: none;
  animation: rise 2s ease-in;
}

@keyframes rise { 10%, 60% { opacity: 1 } to { translate: var(--drift) -85vh } }

@media (prefers-reduced-motion: reduce) {
  .spark { display: none }
}
