/* It scrolls, so that the form is no longer for 200 barrels than for 20. */
.ticks {
  display: grid;
  grid-template-columns: repeat(auto-fill, minmax(8.5rem, 1fr));
  align-content: start;
  gap: 0.4rem 0.5rem;
  height: 12rem;
  padding: 0.6rem;
  overflow-y: auto;
  border: 1px solid var(--border);
  border-radius: var(--radius);
}

.ticks span { min-width: 0; line-height: 1.25; overflow-wrap: anywhere }
.ticks small { display: block }
.finding { --gap: 0.5rem }
.finding input { flex: 1 1 9rem; min-width: 0 }
.tick-count { margin-top: -0.5rem }
