.stars { display: inline-flex; justify-content: center; gap: 0.1em }
.stars span { display: flex; color: var(--faint) }
.stars :global(svg) { width: 1em; height: 1em }

.stars .earned { color: #d98d06 }
.earned :global(svg) { fill: var(--gold) }
