.totals { display: flex; flex-wrap: wrap; gap: 0.5rem 1.5rem; margin: 0 }
.totals dt { font-size: 0.8rem; color: var(--muted-foreground); overflow-wrap: anywhere }
.totals dd { margin: 0; font: 1.2rem var(--font-heading) }
.tally { margin: 0 }

/* It may name 200 barrels. */
.lost-labels { display: block; max-height: 7rem; overflow-y: auto }
.lost-labels p { margin: 0 }
