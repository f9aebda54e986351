/* Every part takes its color from the pot's, so that one transition fires the whole mug. */
.pot { color: color-mix(in oklab, var(--glaze) 11%, var(--bisque)) }
:global(.culprit) .pot { color: var(--jam) }
.finish-glowing { animation: heat 2.5s linear both }
.finish-glazed { animation: cool 1.5s var(--delay) both }

@keyframes heat { 35% { color: #c8341a } 70% { color: #ff8a24 } to { color: #ffe9a3 } }
@keyframes cool { from { color: #ffe9a3 } 30% { color: #ff7a24 } to { color: var(--glaze) } }

.shadow { opacity: 0.38; pointer-events: none }
.shadow path { fill: none; stroke: #000; stroke-width: 15 }

.handle-edge, .handle, .handle-light { fill: none }
.handle-edge { stroke: color-mix(in oklab, currentColor 62%, #2a1206); stroke-width: 16 }
.handle { stroke: currentColor; stroke-width: 12.5 }
.handle-light { stroke: #fff; stroke-width: 3.5; opacity: 0.25 }

.body { fill: currentColor; stroke: color-mix(in oklab, currentColor 62%, #2a1206); stroke-width: 2 }
.hollow { fill: url(#hollow) }
.rim { fill: none; stroke: #fff; stroke-width: 4; opacity: 0.22 }
.gloss { fill: none; stroke: #fff; stroke-width: 4; stroke-linecap: round; opacity: 0 }

.pattern { color: #6b4a30; fill: currentColor; opacity: 0.13 }
.finish-glazed .pattern { color: var(--accent); opacity: 1; transition: all 1s calc(var(--delay) + 0.6s) }
.finish-glazed .gloss { opacity: 0.85; transition: opacity 0.8s calc(var(--delay) + 1s) }
.line { fill: none; stroke: currentColor; stroke-width: 4; stroke-linecap: round }
