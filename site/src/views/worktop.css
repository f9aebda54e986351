.worktop {
  background: radial-gradient(at 50% 35%, rgb(255 214 150 / 0.3), transparent 70%), url(/planks.svg) center, #7c4f2c;
  box-shadow: inset 0 0 120px 10px rgb(30 12 0 / 0.6);
}

svg { touch-action: manipulation }

/* The outline of a cell that's cut away. */
.chalk { fill: none; stroke: #fff6e6; stroke-width: 4; stroke-dasharray: 12 10; stroke-linejoin: round; opacity: 0.45 }

.greenware { transform-box: fill-box; transform-origin: center; animation: set-down 0.2s ease-in }

.spot { fill: transparent; stroke-width: 6; stroke-linejoin: round; cursor: pointer; outline: none; -webkit-tap-highlight-color: transparent }
.spot:focus-visible { stroke: var(--pick) }

@media (hover: hover) {
  .spot:hover { fill: rgb(255 255 255 / 0.14) }
}

@keyframes set-down { from { scale: 1.4; opacity: 0 } }
