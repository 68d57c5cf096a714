.counts { --background: var(--sheet); --row-background: var(--sheet); display: grid; grid-template-columns: minmax(0, 1fr); gap: 0.8rem }
header { display: flex; flex-wrap: wrap; align-items: center; justify-content: space-between; gap: 0.5rem 1rem }
header p { margin: 0 }
.more-sizes { display: flex; align-items: center; justify-content: end; gap: 0.4rem; margin: 0 0 -0.5rem; color: var(--yarn); font-size: 0.9rem; font-weight: 600 }

/* On a phone the table runs from edge to edge. */
@media screen and (max-width: 30rem) {
  .counts { margin-inline: calc(-1 * var(--gutter)); padding-inline: 0; border-inline: 0; border-radius: 0 }
  header, .more-sizes { padding-inline: var(--gutter) }
}

.line-text { display: block; font-size: 1rem; white-space: normal }
.line-text strong { display: block; color: var(--yarn); font: 650 0.8rem var(--font-sans) }

.count, button.plain.count { display: inline-block; width: auto; min-height: 0; padding: 0.1rem 0.4rem; border-radius: 6px; font-variant-numeric: tabular-nums; white-space: nowrap }
button.count.first { background: var(--fault); color: var(--sheet); font-weight: 700 }
button.count.follows { background: var(--warning-soft); color: var(--follows) }
button.count.unread, button.count.unchecked { color: var(--unknown); font-style: italic }
button.count.unread { outline: 1px dashed var(--unknown) }
.verdict { display: block; color: var(--yarn); font-style: italic; white-space: normal }
.vouched:not(.corrected) { background: color-mix(in srgb, var(--yarn) 12%, transparent); color: var(--yarn); font-style: italic }
.corrected { background: var(--success-soft); color: var(--mended); font-weight: 700 }

.sections { display: block; padding-inline-end: 0.2rem; color: var(--yarn); font-size: 0.78rem; word-spacing: -0.04em; font-variant-numeric: tabular-nums; line-height: 1.35; white-space: normal }
.sections span { display: block }
