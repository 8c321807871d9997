// Every edition on the subject, on one timeline, with the parts that a chain uses. That's the open
// finalist, or if there are none, the attempt that got furthest.
import ./catalog { catalog }
import ./chain { Chain }
import ./economy { first_year, last_year }
import ./edits { with_edition }
import ./periods { Frequency, Span }
import ./plot { edge, time_labels, width }
import ./query { Query }
import ./series { Basis, Series }
import ./steady
import ./traces { hue }

const all_months = Frequency.monthly.years(first_year, last_year)

pub view Coverage(query: Query, chain: Chain?) {
  <section aria-labelledby="coverage-title" style.padding-top="{steady.room?.above else 0.0}px">
    <hgroup>
      <h2 id="coverage-title">"Every edition"</h2>
      <p>
        "You asked for the shaded years. A hollow bar doesn't fit your search, and a red mark is a "
        "missing figure. Untick an edition to search without it."
      </p>
    </hgroup>
    <div class="coverage">
      for basis in Basis.all.sorted_by(it => query.basis != it) {
        <div class="line heading">
          <h3>{basis.title}</h3>
          <div class="track" aria-hidden="true">
            for label in time_labels(all_months, :monthly) {
              <span class="year" style.left="{label.x}%">{label.text}</span>
            }
          </div>
        </div>
        for series in editions(query, basis) key series.code {
          <Edition series={series} query={query} chain={chain}/>
        }
      }
    </div>
  </section>
}

fn editions(query: Query, basis: Basis) -> List<Frozen<Series>> {
  catalog
    .filter(series => series.subject == query.subject and series.basis == basis)
    .sorted_by(series => series.introduced)
}

view Edition(series: Frozen<Series>, query: Query, chain: Chain?) {
  is_idle = not (query.admits(series) and series.can_give(query.frequency))
  missing = series.gaps().map(gap => series.frequency.label(gap))

  <div class="line edition" class.idle={is_idle}>
    <label>
      <input
        id="use-{series.code}"
        type="checkbox"
        aria-label="Use {series.code}"
        checked={not query.left_out.has(series.code)}
        on.change={steady.ask_in_place(
          with_edition(query, series.code, checked),
          "use-{series.code}",
        )}
      />
      <span>
        <b>{series.code}</b> " {series.title}"
        <small>"{series.frequency.title}, {series.frequency.span_label(series.span())}"</small>
        if not missing.is_empty() { <small>"No figure for {missing.join(" or ")}"</small> }
      </span>
    </label>
    <div class="track">
      <Bar class="wanted" span={query.span} frequency={query.frequency}/>
      <Bar
        class="published"
        span={series.span()}
        frequency={series.frequency}
        data-tip="{series.publisher}. {series.definition}"
      />
      if chain is some(open) and open.codes().find(series.code) is some(piece) {
        span = open.pieces[piece].span
        <Bar
          class="taken edition-{hue(open, piece)}"
          span={span}
          frequency={open.frequency}
          role="img"
          aria-label="Used for {open.frequency.span_label(span)}"
        />
      }
      for gap in series.gaps() {
        note = "No figure for {series.frequency.label(gap)}"
        <Bar
          class="gap"
          span={Span.single(gap)}
          frequency={series.frequency}
          role="img"
          aria-label={note}
          data-tip={note}
        />
      }
    </div>
  </div>
}

view Bar(span: Span, frequency: Frequency, ...div) {
  months = span.convert(frequency, :monthly)
  <div
    style.left="{edge(all_months, months.first)}%"
    style.width="{width(all_months, months)}%"
    ...
  ></div>
}
