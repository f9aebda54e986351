.room { cursor: pointer; filter: drop-shadow(0 0 12px var(--gold)); animation: beckon 0.8s alternate infinite }
.room:hover { animation: none }

.reach { fill: transparent }
circle { fill: #b98a3e; stroke: var(--gold); stroke-width: 7 }
.handle { fill: none; stroke: var(--gold); stroke-width: 9 }
.plus { stroke: #fff; stroke-width: 8; stroke-linecap: round; pointer-events: none }

@keyframes beckon { from { opacity: 0.7 } }
