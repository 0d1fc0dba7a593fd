.amount {
  display: flex;
  flex-wrap: wrap;
  align-items: end;
  gap: 0.75rem 1.25rem;
  padding: 0.75rem 1rem;
  border-radius: var(--radius);
  background: var(--paper);
}

.amount .fields { width: 7rem }
.amount [type="range"] { flex: 1 1 8rem; width: auto; height: 2rem }

.charts {
  display: grid;
  grid-template-columns: repeat(auto-fill, minmax(14rem, 1fr));
  gap: 0.2rem 2.5rem;
}

h3 { padding-top: 1rem; border-top: 1px solid var(--border); font: 1.2rem var(--font-heading) }
