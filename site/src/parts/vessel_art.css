.outlines { position: absolute; width: 0; height: 0 }

.art {
  display: block;
  width: 100%;
  overflow: visible;
  stroke-linecap: round;
  stroke-linejoin: round;
}

.tank, .keg { --wall: light-dark(#8b9096, #a6acb3) }
.barrel { --wall: light-dark(#a67a48, #c39a68) }
.tinaja { --wall: light-dark(#b5653f, #d0825b) }

.tank .wine { clip-path: url(#inside-tank) }
.barrel .wine { clip-path: url(#inside-barrel) }
.tinaja .wine { clip-path: url(#inside-tinaja) }
.keg .wine { clip-path: url(#inside-keg) }

.inside { fill: color-mix(in srgb, var(--wall) 13%, var(--card)) }
.wall { fill: none; stroke: var(--wall); stroke-width: 2.6 }
.fittings { fill: none; stroke: var(--wall); stroke-width: 1.6 }
rect { fill: var(--tone) }

@media (prefers-reduced-motion: no-preference) {
  rect { transition: y 0.4s, height 0.4s }
}
