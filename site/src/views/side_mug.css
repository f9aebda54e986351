.mug { display: block; width: 100%; overflow: visible; color: color-mix(in oklab, var(--glaze) 11%, #e2ccb0) }
.glazed { color: var(--glaze) }

.shadow { opacity: 0.18 }
.handle { fill: none; stroke: color-mix(in oklab, currentColor 88%, #2a1206); stroke-width: 10 }
.clay { fill: #d2ad86 }
.coat { fill: currentColor }
.shade { fill: #2a1206; opacity: 0.13 }

.mouth {
  fill: color-mix(in oklab, currentColor 55%, #2a1206);
  stroke: color-mix(in oklab, currentColor 70%, #fff);
  stroke-width: 3.5;
}

.pattern { color: #6b4a30; fill: currentColor; opacity: 0.15 }
.glazed .pattern { color: var(--accent); opacity: 1 }

.gloss { stroke: #fff; stroke-width: 4.5; stroke-linecap: round; opacity: 0 }
.glazed .gloss { opacity: 0.55 }
