.repairs { display: grid; gap: 0.5rem }
ol { display: grid; gap: 0.5rem; margin: 0; padding: 0; list-style: none }

.repair, .answer {
  display: flex; align-items: center; gap: 1rem; margin: 0; padding: 0.7rem 0.9rem;
  border: 1px solid var(--rule); border-radius: var(--radius);
}
.repair > div, .answer > div { display: grid; flex: 1; gap: 0.15rem; min-width: 0 }
.repair > button, .answer > button { flex: none }
.repair.best { border-color: var(--mended); background: color-mix(in srgb, var(--mended) 6%, transparent) }
.repair strong { margin-inline-end: 0.5rem }
.effect { color: var(--follows); font-size: 0.9rem }
.effect.complete { color: var(--mended) }
.earlier-question {
  display: grid; gap: 0.15rem; padding: 0.7rem 0.9rem; border: 1px dashed var(--follows-mark); border-radius: var(--radius);
}
.answer p, .words { overflow-wrap: anywhere; white-space: pre-wrap }
.repair p, .words { margin: 0 }

details { padding: 0; border: 0 }
summary { width: fit-content; gap: 0.5rem; padding-block: 0.2rem; color: var(--muted-foreground); font-weight: 400 }
details ol { margin-block-start: 0.4rem }
button.link { justify-self: start; font-size: 0.9rem; text-align: start; white-space: normal }
