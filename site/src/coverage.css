.coverage {
  padding: 0.4rem 1.1rem 0.9rem;
  border: 1px solid var(--border);
  border-radius: var(--radius);
  background: var(--card);
}

.line { display: grid; grid-template-columns: minmax(0, 22rem) minmax(50%, 1fr); column-gap: 1rem }
.heading { padding-block: 0.6rem 0.3rem; border-bottom: 1px solid var(--border) }

label {
  display: flex;
  gap: 0.6rem;
  align-items: center;
  padding-block: 0.3rem;
  font-size: 0.85rem;
  font-weight: 400;
}

label small { display: block; color: var(--muted-foreground) }
.idle label { color: var(--muted-foreground) }

.track { position: relative; min-height: 1.25rem }
.track > * { position: absolute }
.year { bottom: 0; translate: -50%; color: var(--muted-foreground); font-size: 0.75rem }

.wanted { inset-block: 0; background: color-mix(in srgb, var(--primary) 9%, transparent) }
.published, .taken { top: calc(50% - 0.35rem); height: 0.7rem; border-radius: 3px }
.published { background: light-dark(#b9b4a8, #66615a) }
.idle .published { background: none; box-shadow: inset 0 0 0 1px var(--input) }
.taken { min-width: 2px; background: var(--edition); pointer-events: none }
.gap { top: calc(50% - 0.6rem); min-width: 3px; height: 1.2rem; background: var(--destructive) }

@media (max-width: 40rem) {
  .line { grid-template-columns: minmax(0, 1fr) }
}
