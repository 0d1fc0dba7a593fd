.round {
  display: grid;
  grid-template-columns: repeat(auto-fit, minmax(min(26rem, 100%), 1fr));
  align-items: start;
  gap: 1rem 1.75rem;
}

.round > * { --gap: 0.75rem; min-width: 0 }
.outlook :is(h3, p) { margin: 0 }

/* It may name 200 barrels. */
.leftovers { display: block; max-height: 7rem; overflow-y: auto }
