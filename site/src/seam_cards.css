.seam-cards {
  display: grid;
  grid-template-columns: repeat(auto-fit, minmax(17rem, 1fr));
  gap: 0.6rem;
}

.seam-card {
  display: grid;
  gap: 0.55rem;
  align-content: start;
  padding: 0.9rem 1rem;
  border: 1px solid var(--border);
  border-radius: var(--radius);
  background: var(--card);
  font-size: 0.85rem;
}

.seam-card > *, h3 { margin: 0 }

.seam-card header { display: flex; gap: 0.5rem; align-items: center }
h3 { flex: 1 }

.letter {
  width: 1.5rem;
  border-radius: 50%;
  background: var(--foreground);
  color: var(--card);
  font-weight: 700;
  line-height: 1.5rem;
  text-align: center;
}

.editions { margin: 0; padding: 0; list-style: none }
.editions li { position: relative; margin: 0; padding-left: 1.6rem }

.editions li::before {
  content: "";
  position: absolute;
  top: 0.7em;
  left: 0;
  width: 1.15rem;
  border-top: 2px solid var(--edition);
}

.editions .older::before { border-top-style: dashed }

.overlap-plot { padding-block: 0.6rem; border-radius: 4px; background: var(--overlap) }

/* The periods that the factor rests on, a shade stronger than the rest of the overlap. */
rect { fill: var(--overlap) }
svg { display: block; width: 100%; height: 5rem }
path { stroke: var(--edition); stroke-width: 2 }
path.older { stroke-dasharray: 4 4 }

.seam-card .ends {
  display: flex;
  justify-content: space-between;
  margin-top: -0.4rem;
  color: var(--muted-foreground);
  font-size: 0.75rem;
}

dl { display: grid; grid-template-columns: minmax(6.75rem, 2fr) 3fr; column-gap: 1rem; margin: 0 }

/* On a narrow card the labels wrap, and the figures stay in line. */
dl.step-parts { grid-template-columns: repeat(3, auto); align-items: end }
.step-parts dd { white-space: nowrap }

dl div { display: block }
dt { color: var(--muted-foreground); font-size: 0.75rem }
dd { margin: 0; font-size: 0.95rem; font-weight: 600 }

button.link { justify-self: start }

.gap-note, .fallback-note { color: var(--warning) }
