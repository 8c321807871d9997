// Searches to start from, each of which shows one of the rules at work.
import ./catalog { catalog }
import ./edits { first_query, unticked, with_frequency }
import ./periods { Frequency }
import ./query { Query }
import ./state { show }

data Example { key title: Text, moral: Text, query: Query }

fn examples(left_out: [Text]) -> List<Example> {
  usual = Query { ..first_query(), left_out }
  [
    Example {
      title: "Thirty years of building",
      moral: "Redefined three times, and still one line.",
      query: usual,
    },
    Example {
      title: "A tempting shortcut",
      moral: "One bad join, or two good ones?",
      query: Query {
        ..usual,
        subject: :manufacturing,
        span: Frequency.quarterly.years(1985, 2025),
      },
    },
    Example {
      title: "The month the shops shut",
      moral: "No April 2020, so the seam has to move.",
      query: Query { ..usual, subject: :retail, basis: :current },
    },
    Example {
      title: "Editions that only touch",
      moral: "With no overlap, there's no join.",
      query: Query { ..usual, basis: :current },
    },
    Example {
      title: "Half a century of harvests",
      moral: "Either price basis, but never both.",
      query: Query {
        ..with_frequency(usual, :annual),
        subject: :farming,
        basis: none,
        span: Frequency.annual.years(1975, 2025),
      },
    },
  ]
}

// It goes by the overlap that the form shows, however that was picked.
fn Example.is_current(self, query: Query) -> Bool {
  Query { ..@query, overlap: query.overlap } == query
    and @query.least_overlap() == query.least_overlap()
    and unticked(catalog, query).is_empty()
}

pub view Examples(query: Query) {
  <nav class="examples" aria-labelledby="examples-title">
    <h2 id="examples-title">"Try a search"</h2>
    for example in examples(query.left_out) {
      <button
        class="plain"
        aria-label={example.title}
        aria-pressed={example.is_current(query)}
        on.click={show(example.query)}
      >
        <b>{example.title}</b>
        <small>{example.moral}</small>
      </button>
    }
  </nav>
}
