/* It hangs from the top, so that the search box stays put as rows come and go. */
.catalog { width: min(68rem, 100vw - 1rem); max-width: none; max-height: 94dvh; margin-top: 3dvh }

header { display: flex; flex-wrap: nowrap; align-items: start; justify-content: space-between }
small { display: block; color: var(--muted-foreground) }
