@import "stet/look";

@palette { color: #17636b; gray: warm }

/* Each view's own rules are in the sheet beside it, in src/. */
:root {
  --radius: 8px;
  --font-heading: "Iowan Old Style", "Palatino Linotype", Palatino, Georgia, "Liberation Serif", serif;
  --paper: light-dark(#f7f4ec, #161513);
}

body { background: var(--paper) }

.page {
  display: grid;
  grid-template-columns: 17rem minmax(0, 1fr);
  gap: 1.25rem 2.25rem;
  max-width: 88rem;
  margin-inline: auto;
  padding: 1.1rem 1.75rem 3rem;
}

.masthead {
  grid-column: 1 / -1;
  display: flex;
  flex-wrap: wrap;
  gap: 0.5rem 1rem;
  align-items: center;
  justify-content: space-between;
  padding-bottom: 0.9rem;
  border-bottom: 3px double var(--input);
}

h1 { font-size: 1.75rem }
h2 { font-size: 1.4rem }
hgroup p { color: var(--muted-foreground) }

aside, main { display: grid; grid-template-columns: minmax(0, 1fr); gap: 1.25rem; align-content: start }

main section { display: grid; grid-template-columns: minmax(0, 1fr); gap: 0.8rem }

main section > header {
  display: flex;
  flex-wrap: wrap;
  gap: 0.5rem 1rem;
  align-items: center;
  justify-content: space-between;
}

@media (max-width: 56rem) {
  .page { grid-template-columns: minmax(0, 1fr); padding-inline: 1rem }
}
