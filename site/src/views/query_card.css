.query { display: grid; grid-template-columns: minmax(0, 1fr); gap: 1rem }
.query p { margin: 0 }
header { display: flex; align-items: center; gap: 0.9rem }
header :global(.size-tag) { flex: none; font-size: 1.15rem }
hgroup p { color: var(--muted-foreground) }
h2 { margin: 0; font-size: 1.5rem; line-height: 1.2 }

blockquote {
  display: flex; align-items: baseline; gap: 0.8rem; margin: 0; padding: 0.7rem 0.9rem; border: 0;
  border-radius: var(--radius); background: var(--paper); color: inherit; font-size: 1.2rem; font-style: normal;
}

.followers { display: grid; grid-template-columns: minmax(0, 1fr); gap: 0.3rem; padding-block-start: 1rem; border-block-start: 1px solid var(--rule) }
.followers ol { margin: 0.3rem 0 0; padding: 0; border-inline-start: 3px solid var(--follows-mark); list-style: none }
.followers ol.unchecked { border-inline-start: 3px dashed var(--unknown) }
.followers li { display: flex; flex-wrap: wrap; align-items: baseline; gap: 0 0.7rem; margin: 0; padding: 0.15rem 0.5rem }
.followers strong { flex: none; margin-inline-start: auto; color: var(--follows); font-size: 0.9rem; font-weight: 600 }
.excerpt { flex: 1 1 12rem; min-width: 0; overflow: hidden; font-family: var(--font-heading); text-overflow: ellipsis; white-space: nowrap }
