.chart {
  /* The band is cool and has an edge, where an overlap is warm and has none. */
  --band: light-dark(#4a76b847, #8fb4ee4d);
  --band-edge: light-dark(#6286bd, #7d9ccc);
  container-type: inline-size;
  display: grid;
  grid-template-columns: minmax(0, 1fr);
  gap: 0.5rem;
  margin: 0;
  padding: 0.9rem 1.1rem;
  border: 1px solid var(--border);
  border-radius: var(--radius);
  background: var(--card);
}

figcaption {
  display: flex;
  flex-wrap: wrap;
  gap: 0.5rem 1rem;
  align-items: center;
  justify-content: space-between;
}

/* The padding makes room for the labels, which hang outside the plot. */
.axes { padding: 1.7rem 0.6rem 0 3.3rem; font-size: 0.75rem; font-variant-numeric: tabular-nums }

.plot {
  position: relative;
  height: clamp(13rem, 35vh, 24rem);
  cursor: crosshair;
  touch-action: pan-y;
}

.plot > * { position: absolute; pointer-events: none }
.plot svg { inset: 0; width: 100%; height: 100% }

.used { stroke: var(--edition); stroke-width: 2.25 }
.available { stroke: var(--edition); stroke-width: 1.25; opacity: 0.5 }
.thread { stroke: var(--muted-foreground); stroke-width: 1.25 }

.band {
  fill: var(--band);
  stroke: var(--band-edge);
  stroke-width: 0.75;
  stroke-linejoin: round;
  vector-effect: non-scaling-stroke;
}

@media (prefers-reduced-motion: no-preference) {
  .plot :is(.used, .available) { transition: d 0.5s ease-in-out }
}

.tick { inset-inline: 0; border-top: 1px solid var(--border) }
.tick.zero { border-color: var(--input) }

.tick span {
  position: absolute;
  right: calc(100% + 0.5rem);
  translate: 0 -50%;
  color: var(--muted-foreground);
}

.time {
  top: calc(100% + 0.25rem);
  translate: -50%;
  color: var(--muted-foreground);
  white-space: nowrap;
}

.overlap { inset-block: 0; background: var(--overlap) }
.seam { top: -0.3rem; bottom: 0; border-left: 1.5px dashed var(--foreground) }

.flag {
  position: absolute;
  z-index: 1;
  top: -1.3rem;
  translate: -50%;
  padding: 0.05rem 0.45rem;
  border-radius: 1rem;
  background: var(--foreground);
  color: var(--card);
  white-space: nowrap;
}

.cursor {
  width: 0.7rem;
  height: 0.7rem;
  translate: -50% -50%;
  border: 2px solid var(--foreground);
  border-radius: 50%;
  background: var(--card);
}

.ribbon { display: flex; margin: 1.6rem 0 0; padding: 0; list-style: none }

.ribbon li {
  overflow: hidden;
  margin: 0;
  padding-block: 0.15rem;
  border-top: 3px solid var(--edition);
  background: color-mix(in srgb, var(--edition) 14%, transparent);
  font-weight: 600;
  text-align: center;
  text-overflow: ellipsis;
  white-space: nowrap;
}

.readout {
  display: grid;
  grid-template-columns: repeat(auto-fit, minmax(6rem, 1fr));
  gap: 0.4rem;
  margin: 0.2rem 0 0 3.3rem;
}

.readout div { display: block }
.readout dt { color: var(--muted-foreground); font-size: 0.75rem }
.readout dd { margin: 0; font-variant-numeric: tabular-nums; font-weight: 600 }

.legend {
  display: flex;
  flex-wrap: wrap;
  gap: 0.2rem 1.25rem;
  margin: 0;
  padding: 0.5rem 0 0 3.3rem;
  border-top: 1px solid var(--border);
  color: var(--muted-foreground);
  font-size: 0.75rem;
}

.legend li { display: flex; gap: 0.4rem; align-items: center; margin: 0 }
.key-seam { height: 0.9rem; border-left: 1.5px dashed var(--foreground) }

.key-overlap, .key-band {
  width: 1.1rem;
  height: 0.9rem;
  border: 1px solid var(--border);
  background: var(--overlap);
}

.key-band { border-color: var(--band-edge); background: var(--band) }
.key-unused { width: 1.1rem; border-top: 1px solid var(--input) }

.sparkline { width: 100%; height: 2.4rem }
.sparkline .used { stroke-width: 1.5 }
.stitch { stroke: var(--foreground); stroke-dasharray: 2 3; stroke-width: 1 }

@container (max-width: 40rem) {
  .flag span { display: none }
  .readout { margin-left: 0 }
  .legend { padding-left: 0 }
}

/* On a phone, the four modes don't fit in one row. */
@container (max-width: 21rem) {
  .segmented { flex: 1 1 100%; display: grid; grid-auto-flow: row; grid-template-columns: 1fr 1fr }
}
