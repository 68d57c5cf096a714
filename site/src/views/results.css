.document { display: grid; grid-template-columns: minmax(0, 1fr); gap: 1rem }
header { display: flex; flex-wrap: wrap; align-items: center; justify-content: space-between; gap: 0.6rem }
h2 { margin: 0; font-size: 1.35rem; overflow-wrap: anywhere }
.document > p { margin: 0 }

.pattern, .letter > p, .letter ol { font-family: var(--font-heading); font-size: 1.08rem; font-variant-numeric: lining-nums }
.letter section { padding-block-start: 0.9rem; border-block-start: 1px solid var(--rule) }
.letter h3 { color: var(--yarn) }
.letter li { margin-block: 0.6rem }
.letter li p { margin: 0; overflow-wrap: anywhere; white-space: pre-wrap }

@media print {
  header .row { display: none }
}
