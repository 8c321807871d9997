.finalists {
  display: grid;
  grid-template-columns: repeat(4, minmax(0, 1fr));
  gap: 0.6rem;
  margin: 0;
  padding: 0;
  list-style: none;
}

.finalists li { margin: 0 }

.finalist {
  display: grid;
  grid-template-columns: minmax(0, 1fr);
  gap: 0.4rem;
  align-content: start;
  width: 100%;
  height: 100%;
  padding: 0.6rem 0.7rem;
  border: 1px solid var(--border);
  border-radius: var(--radius);
  background: var(--card);
  text-align: start;
}

.finalist:hover { border-color: var(--input) }

.finalist[aria-pressed="true"] {
  border-color: var(--primary);
  box-shadow: 0 0 0 1px var(--primary);
}

.headline { display: flex; flex-wrap: wrap; gap: 0.25rem 0.45rem; align-items: center }
.headline strong { flex: 1 0 auto }

.rank {
  flex: none;
  width: 1.35rem;
  border-radius: 50%;
  background: var(--secondary);
  font-size: 0.78rem;
  font-weight: 600;
  line-height: 1.35rem;
  text-align: center;
}

[aria-pressed="true"] .rank { background: var(--primary); color: var(--primary-foreground) }

.basis { font-size: 0.8rem }
.step { color: var(--warning); font-size: 0.8rem; font-weight: 600 }
.codes { color: var(--muted-foreground); font-size: 0.75rem }

.more { justify-self: start }

@media (max-width: 76rem) {
  .finalists { grid-template-columns: repeat(2, minmax(0, 1fr)) }
}
