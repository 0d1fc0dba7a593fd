.claim {
  display: grid;
  grid-template-columns: 1fr auto;
  align-items: center;
  gap: 0.3rem 0.5rem;
  padding-block: 0.45rem;
  --mark: var(--success-mark);
}

.claim.failing { --mark: var(--destructive) }
.claim strong { font-weight: 500; overflow-wrap: anywhere }
.claim small, .gauge { grid-column: 1 / -1; color: var(--muted-foreground) }

.gauge {
  position: relative;
  height: 0.4rem;
  border-radius: 1rem;
  background: var(--accent);
  print-color-adjust: exact;
}

.filled { height: 100%; border-radius: inherit; background: var(--mark) }

.notch {
  position: absolute;
  inset-block: -0.2rem;
  width: 2px;
  margin-left: -1px;
  background: var(--foreground);
}

.name { flex: 1; font-weight: 600 }
