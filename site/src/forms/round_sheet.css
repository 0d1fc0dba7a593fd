.totals { display: flex; flex-wrap: wrap; gap: 0.5rem 1.5rem; margin: 0 }
.totals dt { font-size: 0.8rem; color: var(--muted-foreground); overflow-wrap: anywhere }
.totals dd { margin: 0; font: 1.2rem var(--font-heading) }
.tally { margin: 0 }
