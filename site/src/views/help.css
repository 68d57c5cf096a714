dialog.help { width: min(34rem, 100vw); max-width: none }
header { display: flex; align-items: center; justify-content: space-between; gap: 1rem }
h2 { margin: 0; font-size: 1.35rem }
h3 { margin-block: 1.3rem 0.4rem }
ul { margin: 0; padding: 0.5rem 0.8rem; border-radius: var(--radius); background: var(--paper); list-style: none }
li { margin-block: 0.15rem }
p { margin-block: 0.4rem 0; font-size: 0.9rem }
