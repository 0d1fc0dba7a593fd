.bench {
  display: grid;
  grid-template-columns: 22rem minmax(0, 1fr);
  align-items: start;
  gap: 1.25rem;
}

.candidates { max-height: 37rem; margin-inline: -0.5rem; padding: 2px; overflow-y: auto }

.candidate {
  display: grid;
  grid-template-columns: auto auto;
  justify-content: space-between;
  gap: 0 0.5rem;
  width: 100%;
  padding: 0.45rem 0.5rem;
  border-radius: var(--radius);
  text-align: start;
}

.candidate:hover { background: var(--paper) }
.candidate[aria-pressed="true"] { background: var(--selected) }
.candidate small { grid-column: 1 / -1; color: var(--muted-foreground); font-size: 0.75rem }
.limit { text-align: end }

.answer h2 { font-size: 2.6rem; color: var(--primary-text) }
.reason { color: var(--foreground) }

@media (width < 52rem) {
  .bench { grid-template-columns: minmax(0, 1fr) }
  .candidates { max-height: 11rem }
}
