.lead { margin-block: 0.5rem 1rem; font-size: 1rem }

.lessons { display: grid; grid-template-columns: repeat(auto-fit, minmax(13rem, 1fr)); gap: 1rem }
figure { margin: 0 }
svg { display: block; width: 100%; margin-bottom: 0.6rem; border-radius: var(--radius); background: #2a1711 }

h3 { margin: 0 0 0.2rem; font: 700 1.15rem var(--font-heading) }
p + h3 { margin-top: 1rem }
p { margin: 0; color: var(--foreground); font-size: 0.9rem }

.small-print, #workshop-help {
  display: grid;
  grid-template-columns: repeat(auto-fit, minmax(15rem, 1fr));
  gap: 2rem;
  margin-top: 1.25rem;
  padding-top: 1rem;
  border-top: 1px solid var(--border);
}
