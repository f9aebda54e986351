.outcome { display: grid; flex: 1; place-content: center; justify-items: center; gap: 0.3em; font-size: 2.4rem }

#temperature { margin: 0; font: 700 1.2em / 1 var(--font-heading); font-variant-numeric: lining-nums tabular-nums }

.gauge { width: 13rem; height: 0.7rem; overflow: hidden; border-radius: 1rem; background: var(--paper) }
.gauge div { height: 100%; background: linear-gradient(90deg, #8d140b, #ff7429, #ffe08a) 0 / 13rem }

.prize { width: 4.6em; translate: 7%; animation: unveil 0.6s }

#verdict { min-height: 2lh; font-size: 1rem; text-align: center; text-wrap: balance }

.onward { display: grid; gap: 0.5rem }
.onward button { min-height: 2.75rem }

@keyframes unveil { from { scale: 0.4; opacity: 0 } 65% { scale: 1.08 } }
