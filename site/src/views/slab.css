polygon { stroke-linejoin: round }

.side { stroke: #2c2523; stroke-width: 26 }
.edge { stroke: #6f635c; stroke-width: 26 }
.top { fill: #574d48; stroke: #685c56; stroke-width: 2 }

.gap {
  fill: rgb(255 201 94 / 0.2);
  stroke: var(--gold);
  stroke-width: 3.5;
  stroke-dasharray: 0.1 9.52;
  stroke-linecap: round;
  animation: light-up 0.5s;
}

@keyframes light-up { from { opacity: 0 } }
