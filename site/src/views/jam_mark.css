path { fill: none; stroke-linecap: round }

.casing { stroke: #fff; stroke-width: 14 }
.core { stroke: var(--jam); stroke-width: 9 }
.ghost-handle { stroke: var(--jam); stroke-width: 7; stroke-dasharray: 3 11 }

.warning { animation: pop 0.25s }
.warning circle { fill: var(--deep-red) }
.warning path { stroke: #fff; stroke-width: 6.5 }

@keyframes pop { from { scale: 0 } 70% { scale: 1.25 } }
