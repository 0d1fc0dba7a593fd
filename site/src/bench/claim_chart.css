figure { display: grid; grid-row: span 3; grid-template-rows: subgrid; margin: 0 }
figcaption { display: grid; align-content: end; overflow-wrap: anywhere }
small { color: var(--muted-foreground) }

svg { width: 100%; overflow: visible }
.fails { fill: var(--destructive-soft) }
.holds { fill: var(--success-soft) }
line { stroke: var(--muted-foreground); stroke-dasharray: 3 3 }
polyline { fill: none; stroke: var(--foreground); stroke-width: 1.8 }
circle { fill: var(--primary-text); stroke: var(--card); stroke-width: 1.5 }
text { font-size: 10.5px; fill: var(--muted-foreground) }

p { display: flex; align-items: center; justify-content: space-between; margin-bottom: 0.5rem }
.share { font: 1.4rem var(--font-heading) }
