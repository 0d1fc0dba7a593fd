.vessels {
  display: grid;
  grid-template-columns: repeat(auto-fill, minmax(8.2rem, 1fr));
  gap: 0.25rem;
  margin: 0;
  padding: 0;
  list-style: none;
}

li {
  position: relative;
  display: grid;
  align-content: start;
  justify-items: center;
  margin: 0;
  padding: 0.6rem 0.2rem;
  border-radius: var(--radius);
  line-height: 1.3;
  text-align: center;
  grid-template-rows: auto auto auto minmax(2.1em, auto);
  overflow-wrap: anywhere;
}

li:has(a):hover { background: var(--paper) }
.picture { width: 6.4rem; margin-bottom: 0.45rem }
small { font-size: 0.75rem; color: var(--muted-foreground) }

@media (width < 52rem) {
  .vessels { grid-template-columns: repeat(auto-fill, minmax(6rem, 1fr)) }
  .picture { width: 4.8rem }
}
