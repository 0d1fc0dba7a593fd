.bar {
  display: flex;
  height: var(--bar-height, 0.5rem);
  overflow: hidden;
  border-radius: 0.3rem;
  print-color-adjust: exact;
}

.bar span { min-width: 2px; background: var(--tone) }

.mixture {
  display: grid;
  grid-template-columns: repeat(auto-fit, minmax(13rem, 1fr));
  gap: 1rem 2.5rem;
  --bar-height: 1.1rem;
}

.mixture h3 { margin-bottom: 0.4rem; font: 0.8rem var(--font-sans); color: var(--muted-foreground) }
ul { margin: 0.5rem 0 0; padding: 0; list-style: none }
li { display: flex; align-items: baseline; margin: 0; padding-block: 0.1rem }
b { margin-inline-start: auto; padding-inline-start: 0.5rem; font-weight: 600 }
