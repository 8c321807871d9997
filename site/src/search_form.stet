// The controls that say what's wanted.
import widgets/range_slider { Range }
import ./economy { first_year, last_year }
import ./edits { with_first, with_frequency, with_last, with_overlap }
import ./least_overlap { overlap_choices }
import ./link { Method }
import ./linking { Linking }
import ./periods { Frequency, Period }
import ./query { Query, join_limit }
import ./series { Basis, Subject }
import ./state { ask, move_end, set_linking }

pub view SearchForm(query: Query, linking: Linking) {
  <form class="search" aria-label="Search" on.submit={}>
    <label>
      "Subject"
      <select value={query.subject} on.change={ask(Query { ..query, subject: value })}>
        for subject in Subject.all {
          <option value={subject.name}>{subject.title}</option>
        }
      </select>
    </label>
    <div class="field">
      <span id="frequency-label">"Frequency"</span>
      <div class="segmented" role="group" aria-labelledby="frequency-label">
        for frequency in Frequency.all {
          <button
            type="button"
            aria-pressed={frequency == query.frequency}
            on.click={ask(with_frequency(query, frequency))}
          >
            {frequency.title}
          </button>
        }
      </div>
    </div>
    <label>
      "Price basis"
      <select value={query.basis} on.change={ask(Query { ..query, basis: value })}>
        for basis in Basis.all {
          <option value={basis.name}>{basis.title}</option>
        }
        <option value="">"Either, but never mixed"</option>
      </select>
    </label>
    <div class="period">
      <PeriodField
        label="From"
        frequency={query.frequency}
        period={query.span.first}
        on.pick={move_end(:first, value)}
      />
      <PeriodField
        label="To"
        frequency={query.frequency}
        period={query.span.last}
        on.pick={move_end(:last, value)}
      />
      <YearSlider query={query}/>
    </div>
    <div class="pair">
      <label>
        "Most joins"
        <select value={query.most_joins} on.change={ask(Query { ..query, most_joins: value })}>
          for joins in 0..=join_limit {
            <option value="{joins}">
              if joins == 0 { "None" } else { "{joins}" }
            </option>
          }
        </select>
      </label>
      <label>
        "Least overlap"
        <select value={query.least_overlap()} on.change={ask(with_overlap(query, value))}>
          for count in overlap_choices(query.frequency) {
            <option value="{count}">{query.frequency.count_label(count)}</option>
          }
        </select>
      </label>
    </div>
    <label>
      "Link by"
      <select value={linking.method} on.change={set_linking(Linking { ..linking, method: value })}>
        for method in Method.all {
          <option value={method.name}>{method.title}</option>
        }
      </select>
    </label>
  </form>
}

view PeriodField(label: Str, frequency: Frequency, period: Period, on.pick: Period) {
  (year, part) = (frequency.year_of(period), frequency.part_of(period))

  <div class="period-field">
    <span>{label}</span>
    <select
      aria-label="{label} year"
      value={year}
      on.change={on.pick(frequency.period(value, part: part))}
    >
      for choice in first_year..=last_year {
        <option value="{choice}">"{choice}"</option>
      }
    </select>
    if frequency != :annual {
      <select
        aria-label="{label} {frequency.noun}"
        value={part}
        on.change={on.pick(frequency.period(year, part: value))}
      >
        for choice in 0..frequency.per_year {
          <option value="{choice}">{frequency.part_name(choice)}</option>
        }
      </select>
    }
  </div>
}

// The end that's dragged moves by whole years, and the other stays exactly where it was.
view YearSlider(query: Query) {
  live asked = Range {
    low: query.frequency.year_of(query.span.first),
    high: query.frequency.year_of(query.span.last),
  }

  var years = @asked

  task follow_query {
    restart on @asked

    @years = @asked
  }

  fn ask_for_years() {
    span = query.frequency.years(@years.low, @years.high)
    if @years.low != @asked.low { ask(with_first(query, span.first), gesture: "first year") }
    if @years.high != @asked.high { ask(with_last(query, span.last), gesture: "last year") }
  }

  <range_slider.Slider
    aria-label="Years"
    low_label="First year"
    high_label="Last year"
    min={first_year}
    max={last_year}
    value={edit @years}
    on.input={ask_for_years()}
  />
}
