.examples { display: grid; gap: 0.1rem; padding-top: 0.9rem; border-top: 1px solid var(--border) }
h2 { margin-bottom: 0.25rem; font-size: 1.1rem }

button { display: grid; padding: 0.3rem 0.6rem; border-left: 2px solid transparent; border-radius: 0 4px 4px 0; text-align: start }
button:hover { background: var(--secondary) }
button[aria-pressed="true"] { border-color: var(--primary); background: var(--card) }
b { color: var(--primary-text); font-weight: 600 }
small { color: var(--muted-foreground) }
