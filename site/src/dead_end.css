.dead-end {
  display: grid;
  grid-template-columns: minmax(0, 1fr);
  gap: 0.75rem;
  padding: 1.1rem 1.25rem;
  border: 1px solid var(--border);
  border-left: 4px solid var(--warning-mark);
  border-radius: var(--radius);
  background: var(--card);
}

h3 { margin: 0 }
ul { margin: 0; padding-left: 1.2rem }
button { max-width: 100%; height: auto; padding-block: 0.35rem; white-space: normal }
