.reminder {
  margin: 0;
  padding: 0.4rem 0.75rem;
  border-radius: var(--radius);
  background: var(--overlap);
}
