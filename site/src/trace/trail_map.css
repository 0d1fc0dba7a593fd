/* The padding keeps the last column clear of the zoom buttons. */
.map { display: block; width: 100%; height: auto; padding-bottom: 1.75rem }

.wine, path { fill: var(--tone) }
.river { opacity: 0.55; transition: opacity 0.15s }
.river:hover { opacity: 0.95 }

text { paint-order: stroke; stroke: var(--card); stroke-width: 3px; stroke-linejoin: round }
.name { font-size: 13px; font-weight: 600; fill: var(--foreground) }
.detail { font-size: 10.5px; fill: var(--muted-foreground) }

a { text-decoration: none }
.frame { fill: transparent; stroke-width: 1.5 }
a:hover .frame { stroke: var(--input) }
a[aria-current] .frame { stroke: var(--foreground) }

.flows ul { columns: 26rem; column-gap: 2rem; font-size: 0.875rem }

@media (width < 40rem) {
  .map { min-height: 24rem; padding-bottom: 0 }
}
