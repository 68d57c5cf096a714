figure { display: grid; gap: 0.5rem; margin: 0 }
figcaption { margin: 0; color: var(--muted-foreground); font-size: 0.85rem; text-align: start }

.stitches { display: flex; flex-wrap: wrap; row-gap: 6px }
.bundle { display: flex }
.bundle.long { display: contents }
.bundle > :last-child { margin-inline-end: 5px }

/* A knit stitch is two leaning lobes. */
i { display: inline-flex; flex: none; width: 14px; height: 19px }
i::before, i::after { flex: 1; border: 1px solid var(--tone); border-radius: 50%; background: var(--tone); content: "" }
i::before { rotate: -17deg; scale: 0.88 1; translate: 0.5px }
i::after { rotate: 17deg; scale: 0.88 1; translate: -0.5px }

.tone-dark { --tone: var(--yarn) }
.tone-pale { --tone: var(--yarn-pale) }
.tone-spare, .tone-missing { --tone: var(--fault) }
.tone-missing i::before, .tone-missing i::after { background: none }

.legend { display: flex; flex-wrap: wrap; gap: 0.2rem 1.4rem; margin: 0; font-size: 0.9rem }
.legend div, dt { display: flex; align-items: center; gap: 0.45rem; margin: 0; padding: 0; border: 0 }
dt { color: inherit; font-weight: 400 }
dt i { width: 11px; height: 14px }
dd { flex: none; margin: 0; font-weight: 700 }
.tone-spare dd, .tone-missing dd { color: var(--fault) }
