article.finished { display: grid; justify-items: center; gap: 0.6rem; padding-block: 3.5rem; text-align: center }
.finished > :global(svg) { width: 3rem; height: 3rem; color: var(--muted-foreground); stroke-width: 1.5 }
.finished > :global(svg.done) { color: var(--mended) }
h2 { margin: 0; font-size: 1.6rem }
p { max-width: 30rem; margin: 0 0 0.6rem; color: var(--muted-foreground) }
.row { justify-content: center }
