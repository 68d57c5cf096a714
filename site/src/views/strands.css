section.strands { display: grid; grid-template-columns: fit-content(6rem) minmax(0, 1fr); padding-block: 0.6rem 0.8rem }
.strand { display: grid; grid-column: 1 / -1; grid-template-columns: subgrid; align-items: center }
.pieces { display: flex; gap: clamp(0.4rem, 2vw, 1.4rem) }
.piece { display: flex; flex-basis: 0; min-width: 0 }
.size { padding-inline-end: 0.8rem; font-size: 0.8rem; font-weight: 700 }
.size, .names .piece { display: block; overflow: hidden; text-overflow: ellipsis; white-space: nowrap }
.names { color: var(--muted-foreground); font-size: 0.8rem }

/* The slanted stripes are the twist of the yarn. */
.bead { --strand: var(--yarn-pale); position: relative; display: grid; flex: 1; grid-template-columns: 0; place-content: center; place-items: center; min-width: 0; height: 24px }
.bead::before, .key.follows {
  background: repeating-linear-gradient(115deg, var(--strand) 0 4px, color-mix(in srgb, var(--strand) 55%, var(--sheet)) 4px 6px);
}
.bead::before { position: absolute; inset: 10px 0; content: "" }
.bead:first-child::before { inset-inline-start: 50% }
.bead:last-child::before { inset-inline-end: 50% }
.bead::after { position: absolute; left: calc(50% - 3.5px); top: calc(50% - 3.5px); width: 7px; height: 7px; border-radius: 50%; background: var(--yarn); content: "" }

.follows { --strand: var(--follows-mark) }
.bead.follows::after { background: var(--follows-mark); rotate: 45deg; scale: 1.3; border-radius: 1px }
.bead.unchecked::before, .bead.unread::before { inset-block: 11px; border-block-start: 2px dotted var(--unknown); background: none }
.bead.unchecked::after { border: 1.5px solid var(--unknown); background: var(--sheet) }
.bead.corrected.sound::after { background: var(--mended); scale: 1.8 }

.bead button.plain {
  position: absolute; z-index: 1; left: calc(50% - 9px); top: calc(50% - 9px); display: block; width: 18px; min-width: 0; height: 18px; min-height: 0;
  padding: 0; border: 2px solid var(--fault); border-radius: 50%; background: var(--fault);
  color: var(--unknown); font-size: 11px; font-weight: 700; line-height: 14px; text-align: center;
}
.bead button.plain.settled { background: var(--sheet) }
.bead.unread button.plain { border-color: var(--unknown); background: var(--sheet) }
.bead.first.current button.plain { box-shadow: 0 0 0 2px var(--sheet), 0 0 0 4px var(--yarn) }
.bead.unread.current button.plain { border-color: var(--yarn); background: var(--yarn); color: var(--sheet) }

.tally { display: flex; flex-wrap: wrap; gap: 0.2rem 1.2rem; margin: 0; padding: 0; list-style: none }
.tally li { display: flex; align-items: center; gap: 0.45rem; margin: 0 }
.key.first { width: 12px; height: 12px; border-radius: 50%; background: var(--fault) }
.key.follows { width: 20px; height: 5px }
.key.unchecked { width: 20px; border-block-start: 2px dotted var(--unknown) }
