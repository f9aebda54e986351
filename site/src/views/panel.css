.panel { width: min(52rem, 100vw - 1.5rem); max-width: none; gap: 0.25rem; background: var(--note) }

.heading { display: flex; align-items: center; justify-content: space-between; margin: 0 }
.heading + div { margin: 0 }
h2 { margin: 0; font: 700 1.7rem var(--font-heading) }
