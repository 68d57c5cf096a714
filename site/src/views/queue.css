.queue { display: grid; gap: 1.2rem }
section { display: grid; grid-template-columns: minmax(0, 1fr); gap: 0.5rem }
.open ul { max-height: 32rem; padding: 2px; overflow: auto }
h2 { margin: 0; color: var(--muted-foreground); font: 650 0.78rem var(--font-sans); letter-spacing: 0.07em; text-transform: uppercase }
ul { display: grid; gap: 0.35rem; margin: 0; padding: 0; list-style: none }
li { margin: 0 }

.entry {
  display: grid; grid-template-columns: auto minmax(0, 1fr); gap: 0 0.7rem; align-items: start; width: 100%;
  padding: 0.6rem 0.7rem; border: 1px solid transparent; border-radius: var(--radius); text-align: start;
}
button.entry:hover { background: color-mix(in srgb, var(--sheet) 60%, transparent) }
button.entry[aria-current="true"] { border-color: var(--yarn); background: var(--sheet) }
.entry > :first-child { grid-row: span 3 }
.entry > :not(:first-child) { grid-column: 2; overflow-wrap: anywhere }
.entry small { color: var(--muted-foreground) }
.entry .consequence { color: var(--follows) }

.settled { display: flex; align-items: center; gap: 0.7rem; padding: 0.2rem 0 0.2rem 1.2rem }
.settled div { display: grid; flex: 1; min-width: 0; overflow-wrap: anywhere }
.settled small { color: var(--muted-foreground) }
.settled :global(svg) { flex: none; color: var(--muted-foreground) }
.settled :global(svg.mended) { color: var(--mended) }

/* On a phone the open queries scroll sideways, so that the chosen one is just below them. */
@media (max-width: 52rem) {
  .queue { display: contents }
  section:not(.open) { order: 1 }
  .open ul { grid-auto-columns: 15.5rem; grid-auto-flow: column }
  .entry { height: 100%; align-content: start }
}
