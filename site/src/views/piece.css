.piece { cursor: grab; outline: none }
.idle { pointer-events: none }
.last { transform-box: fill-box; transform-origin: center; animation: set-down 0.5s ease-in }

.ring { fill: none; stroke: #fff; stroke-width: 5; opacity: 0; transition: opacity 0.15s }
.piece:focus-visible:not([aria-pressed="true"]) .ring { stroke-dasharray: 3 8; opacity: 1 }
.piece[aria-pressed="true"] .ring { stroke: var(--pick); stroke-width: 7; opacity: 1 }

@media (hover: hover) {
  .piece:hover .ring { opacity: 1 }
}

@keyframes set-down { from { scale: 2.4; opacity: 0 } 40% { opacity: 1 } }
