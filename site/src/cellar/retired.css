.retired { border-top: 1px solid var(--border); border-bottom: 0 }

.list {
  display: grid;
  grid-template-columns: repeat(auto-fill, minmax(min(16rem, 100%), 1fr));
  column-gap: 2rem;
  overflow-wrap: anywhere;
}

li { border: 0 }
