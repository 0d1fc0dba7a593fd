.bottlings {
  display: grid;
  grid-template-columns: repeat(auto-fill, minmax(min(22rem, 100%), 1fr));
  gap: 1.25rem;
  margin: 0;
  padding: 0;
}

li.panel {
  position: relative;
  grid-template-columns: auto minmax(0, 1fr);
  align-items: center;
  margin: 0;
}

li:hover { border-color: var(--ring) }
li > div { display: grid; gap: 0.4rem; overflow-wrap: anywhere }
small { color: var(--muted-foreground) }
p { display: flex; align-items: center; justify-content: space-between; gap: 0.5rem }

svg { display: block; height: var(--bottle-height, 6.5rem); margin-inline: auto }
.glass { fill: light-dark(#26301f, #4d5c42) }
.paper { fill: #efe4cf }
.foil { fill: #9c2146 }
