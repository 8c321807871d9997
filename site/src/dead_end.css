.dead-end {
  display: grid;
  gap: 0.75rem;
  padding: 1.1rem 1.25rem;
  border: 1px solid var(--border);
  border-left: 4px solid var(--warning-mark);
  border-radius: var(--radius);
  background: var(--card);
}

ul { margin: 0; padding-left: 1.2rem }
button { height: auto; white-space: normal }
