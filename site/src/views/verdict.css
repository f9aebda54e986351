.outcome { display: grid; flex: 1; place-content: center; justify-items: center; gap: 0.3em; font-size: 2.4rem }

#temperature { margin: 0; font: 700 1.2em / 1 var(--font-heading); font-variant-numeric: lining-nums tabular-nums }

.gauge { width: 13rem; height: 0.7rem; overflow: hidden; border-radius: 1rem; background: var(--paper) }
.gauge div { height: 100%; background: linear-gradient(90deg, var(--deep-red), #ff7429, #ffe08a) 0 / 13rem }

.prize { width: clamp(2em, 100vh - 36rem, 4.6em); translate: 7%; animation: unveil 0.6s }

#verdict { min-height: 2lh; font-size: 1rem; text-align: center; text-wrap: balance }

.onward { display: grid; gap: 0.5rem }
.onward button { min-height: 2.75rem }

@keyframes unveil { from { scale: 0.4; opacity: 0 } 65% { scale: 1.08 } }

@media (max-width: 50rem), (max-height: 38rem) and (orientation: landscape) {
  .outcome { grid-auto-flow: column; align-items: center; gap: 0.5em; font-size: 1.75rem }
  .gauge { width: 8rem }
  .prize { width: 2.4em }
  #verdict { margin: 0; font-size: 0.9rem; line-height: 1.25 }
  .onward { grid-template-columns: 2fr 1fr; margin-top: 0.25rem }
}
