path { fill: none; stroke-linecap: round; stroke-linejoin: round }

.knob { cursor: pointer; animation: appear 0.3s }
.reach { fill: transparent }
.face { fill: var(--pick); stroke: var(--navy); stroke-width: 3 }
.hinted .face { fill: var(--gold); animation: swell 0.6s alternate infinite }
.knob path { stroke: var(--navy); stroke-width: 4 }

@media (hover: hover) {
  .knob:hover .face { fill: #fff }
}

.forecast { pointer-events: none; color: var(--pick) }
.doomed { color: #ffd9d3 }
.casing { stroke: var(--navy); stroke-width: 12 }
.doomed .casing { stroke: var(--deep-red) }
.core { stroke: currentColor; stroke-width: 6 }

@keyframes swell { to { scale: 1.2 } }
@keyframes appear { from, 40% { opacity: 0 } }
