.claim {
  display: grid;
  grid-template-columns: 10rem minmax(0, 1fr) auto;
  gap: 0.5rem;
  padding: 0.65rem;
  border-radius: var(--radius);
  background: var(--paper);
}

.claim input { min-width: 0; text-align: end }
.input { padding-inline: 0.6rem }
.names { grid-column: 1 / -1 }
.names :global([role=option]:has(.as-typed)) { display: none }
