.examples { display: grid; gap: 0.1rem; padding-top: 0.9rem; border-top: 1px solid var(--border) }
h2 { margin-bottom: 0.25rem; font-size: 1.1rem }

button {
  display: grid;
  gap: 0;
  justify-content: start;
  padding: 0.3rem 0.6rem;
  border-left: 2px solid transparent;
  border-radius: 0 4px 4px 0;
  text-align: start;
}

button:hover { background: var(--secondary) }
button[aria-pressed="true"] { border-color: var(--primary); background: var(--card) }
b { color: var(--primary-text); font-weight: 600 }
small { color: var(--muted-foreground) }

/* On a phone they're one row that scrolls sideways, so the results aren't pushed far down. */
@media (max-width: 56rem) {
  .examples {
    display: flex;
    gap: 0.4rem;
    align-items: center;
    overflow-x: auto;
    padding-block: 0.75rem 0.3rem;
  }

  h2 { flex: none; margin: 0 0.3rem 0 0; font-size: 1rem }
  button { flex: none; border: 1px solid var(--border); border-radius: 1rem }
  small { display: none }
}
