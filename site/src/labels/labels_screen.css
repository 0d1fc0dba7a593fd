.panels { grid-template-columns: repeat(auto-fill, minmax(min(20rem, 100%), 1fr)) }

/* A label is printed on cream paper, even in dark mode. */
.paper {
  display: grid;
  align-content: center;
  justify-items: center;
  gap: 0.6rem;
  min-height: 20.5rem;
  padding: 1.5rem;
  border-radius: 0.2rem;
  outline: 3px double #b08d4f;
  outline-offset: -0.65rem;
  background: #f4ead6;
  color: #33221c;
  font: 1.05rem / 1.25 var(--font-heading);
  text-align: center;
  overflow-wrap: anywhere;
}

.paper h2 { color: #8a1f3f; font-size: 1.7rem }
.paper :global(svg) { width: 1.75rem; height: 1.75rem; color: #94722f; stroke-width: 1.25 }

.paper small {
  display: block;
  color: #735a2b;
  font-size: 0.72rem;
  letter-spacing: 0.12em;
  text-transform: uppercase;
}

h3 { font: 0.8rem var(--font-sans); color: var(--muted-foreground) }
