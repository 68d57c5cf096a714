@import "stet/look";

/* Indigo yarn on warm paper. Red is kept for first faults, and amber for what follows from them. */
@palette { color: #3f4f9e; gray: warm }

:root {
  --radius: 10px;
  --font-size: 15px;
  --gutter: clamp(0.9rem, 3vw, 2rem);
  --font-heading: "Iowan Old Style", "Palatino Linotype", Palatino, Charter, Georgia, serif;
  --paper: light-dark(#f6f1e7, #191817);
  --sheet: light-dark(#fffdf9, #232120);
  --rule: light-dark(#e3dacb, #3a3734);
  --yarn: light-dark(#4a5bab, #97a6ec);
  --yarn-pale: light-dark(#9aa6d8, #5b679f);
  --fault: light-dark(#bf3226, #ff8d7e);
  --fault-soft: light-dark(#fbe9e4, #402522);
  --follows: light-dark(#98600a, #e9b85e);
  --follows-mark: light-dark(#e0a030, #d9a441);
  --unknown: light-dark(#6f6a62, #a8a29a);
  --mended: light-dark(#23704a, #7fd3a4);
  --highlight: light-dark(#fdeeb0, #554716);
}

html, body { background: var(--paper) }

.top, .app > main { max-width: 76rem; margin-inline: auto; padding-inline: var(--gutter) }
.top { display: flex; align-items: center; gap: 0.4rem; padding-block: 0.8rem }
.top .brand { display: flex; align-items: center; gap: 0.5rem; margin-inline-end: auto; font-weight: 650; color: var(--yarn) }
.app > main { display: grid; grid-template-columns: minmax(0, 1fr); gap: 1rem; padding-block-end: 4rem }

h1 { font-size: clamp(1.6rem, 4vw, 2.1rem); line-height: 1.15; overflow-wrap: anywhere }
h1, h2 { font-family: var(--font-heading) }
h3 { font-family: var(--font-sans); font-size: 1rem }

.title { display: flex; flex-wrap: wrap; align-items: baseline; justify-content: space-between; gap: 0.3rem 2rem }

.title h1 { margin: 0 }
.intro { margin: -0.6rem 0 0; color: var(--muted-foreground) }

.workbench { display: grid; grid-template-columns: 19rem minmax(0, 1fr); gap: 1rem 1.25rem; align-items: start }
.workbench:focus-visible { outline: none }
.workbench > .strands { grid-column: 1 / -1 }
[role="tabpanel"] { padding: 0 }

.sheet { padding: clamp(1rem, 2.5vw, 1.6rem); border: 1px solid var(--rule); border-radius: 14px; background: var(--sheet) }

.size-tag {
  display: inline-block; min-width: 2.3em; max-width: 5.5em; padding-inline: 0.4em; border-radius: 1.15em;
  overflow: hidden; background: var(--fault); color: var(--sheet);
  font-size: 0.85rem; font-weight: 700; line-height: 2.3; text-align: center; text-overflow: ellipsis; white-space: nowrap;
}
.size-tag.unread { outline: 2px dashed var(--unknown); outline-offset: -2px; background: none; color: var(--unknown) }

/* The table's own inline minimum leaves too little for a column that has no set width. */
.counts table { min-width: var(--least-width) !important }

/* Seven sizes fit side by side, and a rule keeps one's sections from running into the next's. */
.counts td.count-only { padding-inline: 0.15rem }
.counts td.with-sections { padding: 0.4rem 0.15rem; border-inline-start: 1px solid var(--rule); vertical-align: top }
.narrow-columns td:nth-child(-n + 2), .narrow-columns th:nth-child(-n + 2) { padding-inline: 4px }

.line-number { min-width: 1.6em; color: var(--muted-foreground); font: 0.8rem var(--font-sans); text-align: end }

.line-text { font-family: var(--font-heading); font-variant-numeric: lining-nums; overflow-wrap: anywhere }
.line-text .other-size { color: var(--muted-foreground) }
.line-text b { text-decoration: underline 2px var(--yarn); text-underline-offset: 0.2em }
.line-text mark { padding-inline: 0.2em; border-radius: 4px; background: var(--highlight); color: inherit; font-weight: 700 }
.line-text mark.unread { font-weight: inherit; text-decoration: underline wavy var(--unknown); text-underline-offset: 0.2em }

@media (max-width: 52rem) {
  .workbench { grid-template-columns: minmax(0, 1fr) }
}

@media print {
  html, body { background: none }
  .top, .intro, [role="tablist"] { display: none }
  .sheet { padding: 0; border: 0; background: none }
}
