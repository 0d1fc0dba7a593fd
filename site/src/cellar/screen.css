.balance { display: flex; flex-wrap: wrap; gap: 0.5rem 2.4rem; margin: 0 }
.balance div { position: relative }
.balance dt { font-size: 0.8rem; color: var(--muted-foreground) }
.balance dd { margin: 0; font: 1.45rem var(--font-heading); white-space: nowrap }

/* The four figures read as an equation. */
.balance div + div::before {
  content: "+";
  position: absolute;
  left: -1.55rem;
  bottom: 0.15rem;
  color: var(--muted-foreground);
}

.balance div:nth-child(2)::before { content: "=" }

.timeline {
  display: grid;
  grid-template-columns: 6.5rem 1fr 25rem;
  align-items: center;
  gap: 0.5rem 1.25rem;
}

.timeline input { width: 100% }
.timeline p { display: grid; margin: 0 }

.timeline small {
  overflow: hidden;
  color: var(--muted-foreground);
  text-overflow: ellipsis;
  white-space: nowrap;
}

@media (width < 52rem) {
  .balance { column-gap: 1.5rem }
  .balance dd { font-size: 1.1rem }
  .balance div + div::before { left: -1.05rem; bottom: 0 }
  .timeline { grid-template-columns: 6.5rem 1fr }
  .timeline p { grid-column: 1 / -1 }
}
