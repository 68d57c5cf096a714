.remedy, form.remedy { display: grid; gap: 0.4rem; margin: 0; padding: 0.7rem 0.9rem; border: 1px solid var(--rule); border-radius: var(--radius) }
form.remedy > * { margin: 0 }
.remedy.vouch { display: flex; flex-wrap: wrap; align-items: center; gap: 0.4rem 1rem }
.vouch > div { display: grid; flex: 1 1 16rem; gap: 0.15rem }
.row { align-items: end }
.row label { width: 8.5rem; margin: 0 }
.wording { flex: 1 1 14rem; width: auto; font-family: var(--font-heading) }
small { color: var(--muted-foreground) }
