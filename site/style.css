@import "stet/look";

@palette { color: #17636b; gray: warm }

/* Each view's own rules are in the sheet beside it, in src/. */
:root {
  --radius: 8px;
  --font-heading: "Iowan Old Style", "Palatino Linotype", Palatino, Georgia, "Liberation Serif", serif;
  --paper: light-dark(#f7f4ec, #161513);
  --overlap: light-dark(#c9a22722, #e6c35c1f);
}

/* The editions of a chain, from the newest back. */
.edition-0 { --edition: light-dark(#12707a, #4cc3cf) }
.edition-1 { --edition: light-dark(#c2571a, #f0955a) }
.edition-2 { --edition: light-dark(#5b4bb7, #a99bf5) }
.edition-3 { --edition: light-dark(#5c7d16, #a6cc55) }
.edition-4 { --edition: light-dark(#b23a73, #ee85b5) }

/* A scrollbar that came and went with the results would move the page sideways. */
html { scrollbar-gutter: stable }

body { background: var(--paper) }

.page {
  display: grid;
  grid-template-columns: 17rem minmax(0, 1fr);
  gap: 1.25rem 2.25rem;
  max-width: 88rem;
  margin-inline: auto;
  padding: 1.1rem 1.75rem 3rem;
}

.masthead {
  grid-column: 1 / -1;
  display: flex;
  flex-wrap: wrap;
  gap: 0.5rem 1rem;
  align-items: center;
  justify-content: space-between;
  padding-bottom: 0.9rem;
  border-bottom: 3px double var(--input);
}

h1 { font-size: 1.75rem }
h2 { font-family: var(--font-heading); font-size: 1.45rem }
h3 { font-size: 1rem }

/* The focus is only sent here to move the reader, and it isn't a control. */
#results-title, #seams-title { outline: none }
#results-title { scroll-margin-block: 7rem 60vh }

hgroup p { margin: 0; color: var(--muted-foreground) }

aside, main {
  display: grid;
  grid-template-columns: minmax(0, 1fr);
  gap: 1.25rem;
  align-content: start;
}

main section { display: grid; grid-template-columns: minmax(0, 1fr); gap: 0.8rem }

main section > header {
  display: flex;
  flex-wrap: wrap;
  gap: 0.5rem 1rem;
  align-items: center;
  justify-content: space-between;
}

main section > header hgroup { flex: 1 1 18rem }

main section + section { margin-top: 0.75rem }

/* A drawing is stretched to fit its box, and its lines keep their width. */
svg[preserveAspectRatio="none"] { overflow: visible }

svg[preserveAspectRatio="none"] :is(path, line) {
  fill: none;
  stroke-linecap: round;
  stroke-linejoin: round;
  vector-effect: non-scaling-stroke;
}

@media (max-width: 56rem) {
  .page { grid-template-columns: minmax(0, 1fr); padding-inline: 1rem }
}

/* Where there's room for all of it, the search stays beside the results. */
@media screen and (min-width: 56.01rem) and (min-height: 51rem) {
  aside { position: sticky; top: 1rem; align-self: start }
}
