.figures { display: flex; flex-wrap: wrap; gap: 1rem 1.5rem; align-items: flex-start }

.figure-table {
  flex: 2 1 49rem;
  display: grid;
  grid-template-columns: minmax(0, 1fr);
  gap: 0.5rem;
  min-width: 0;
  padding: 0.5rem 0.9rem 0.8rem;
  border: 1px solid var(--border);
  border-radius: var(--radius);
  background: var(--card);
}

.source-note { flex: 1 1 17rem; display: grid; gap: 0.55rem; font-size: 0.85rem }
.source-note > * { margin: 0 }
