.legend, ul { display: flex; flex-wrap: wrap; align-items: center; gap: 0.35rem 1rem }
ul { margin: 0; padding: 0; list-style: none; font-size: 0.85rem; color: var(--muted-foreground) }
li { margin: 0 }
