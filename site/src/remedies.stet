// When nothing is found, the nearby searches that would work.
import ./economy { first_year, last_year }
import ./edits { is_on_subject, with_frequency, with_overlap }
import ./least_overlap { overlap_choices }
import ./parts { has_no_part, longest_parts }
import ./periods { Frequency, Period, Span }
import ./query { Query, join_limit }
import ./search { answers, can_be_met, search }
import ./series { Basis, Series }
import ./wording { listed }

pub data Remedy { key label: Text, query: Query }

// The buttons at a dead end. There's one for each kind of single change that can find something, in
// the order of `kinds`. A kind lists its changes from the smallest, and offers the first that
// works. Only if no kind has one is there a `last_resort`, which changes several things at once.
pub fn remedies(catalog: [Frozen<Series>], query: Query) -> List<Remedy> {
  claim every remedy in result { can_be_met(catalog, remedy.query) }
  claim every remedy in result { spares_other_subjects(remedy.query, query, catalog) }
  claim if can_be_partly_met(catalog, Query { ..query, left_out: [] }) {
    every remedy in result { brings_back_only_for(query, remedy.query, catalog) }
  }

  kinds = [
    more_editions(catalog, query),
    more_joins(query),
    shorter_overlaps(query),
    shorter_span(catalog, query),
    coarser_frequencies(query),
    other_bases(query),
  ]
  prove every kind in kinds {
    every remedy in kind {
      spares_other_subjects(remedy.query, query, catalog)
        and brings_back_only_for(query, remedy.query, catalog)
    }
  }

  found = kinds.filter_map(
    kind => kind.first_where(remedy => not search(catalog, remedy.query).is_empty())
  )
  if found.is_empty() { last_resort(catalog, query) } else { found }
}

fn more_editions(catalog: [Frozen<Series>], query: Query) -> List<Remedy> {
  back = fewest_brought_back(catalog, query) else return []
  [Remedy { label: "Bring back {listed(back.codes)}", query: back.eased }]
}

fn more_joins(query: Query) -> List<Remedy> {
  List.filled_by(join_limit - query.most_joins, extra => {
    most_joins = query.most_joins + extra + 1
    Remedy {
      label: "Allow {most_joins.with_noun("join", "joins")}",
      query: Query { ..query, most_joins },
    }
  })
}

fn shorter_overlaps(query: Query) -> List<Remedy> {
  shorter = overlap_choices(query.frequency).filter(count => count < query.least_overlap())
  shorter.reversed().map(least_overlap => Remedy {
    label: "Accept an overlap of {query.frequency.count_label(least_overlap)}",
    query: with_overlap(query, least_overlap),
  })
}

fn shorter_span(catalog: [Frozen<Series>], query: Query) -> List<Remedy> {
  claim every remedy in result { remedy.query.left_out == query.left_out }

  span = longest_parts(catalog, query).first() else return []
  label = "Settle for {query.frequency.span_label(span)}"
  [Remedy { label, query: Query { ..query, span } }]
}

fn coarser_frequencies(query: Query) -> List<Remedy> {
  coarser_than(query.frequency).map(frequency => Remedy {
    label: "Use {frequency.name} figures",
    query: with_frequency(query, frequency),
  })
}

fn other_bases(query: Query) -> List<Remedy> {
  Basis.all.filter(basis => query.basis != basis).map(basis => Remedy {
    label: "Use figures that are {basis.phrase}",
    query: Query { ..query, basis },
  })
}

fn coarser_than(frequency: Frequency) -> List<Frequency> {
  Frequency.all.filter(other => other.per_year < frequency.per_year)
}

// Offers a longest part from the first place that has any.
fn last_resort(catalog: [Frozen<Series>], query: Query) -> List<Remedy> {
  claim every remedy in result { can_be_met(catalog, remedy.query) }
  claim every remedy in result { spares_other_subjects(remedy.query, query, catalog) }
  claim if can_be_partly_met(catalog, Query { ..query, left_out: [] }) {
    every remedy in result { brings_back_only_for(query, remedy.query, catalog) }
  }

  (place, parts) = first_place_with_parts(catalog, query) else return []
  choices = parts.map(span => Query { ..place, span, left_out: copy query.left_out })
  if place.left_out == query.left_out {
    return [Remedy { label: "Use {figures_label(choices[0])}", query: choices[0] }]
  }

  // The parts are equally long, so the best is the one that needs the fewest distrusted editions.
  // They're listed from the latest, and `min_by` takes the first of a tie.
  ways = choices.filter_map(choice => fewest_brought_back(catalog, choice))
  prove every way in ways {
    any choice in choices { brings_back_only_for(choice, way.eased, catalog) }
  }

  prove if can_be_partly_met(catalog, Query { ..query, left_out: [] }) {
    every choice in choices {
      is_within(choice, query) and choice.left_out == query.left_out
    }
  }

  back = ways.min_by(way => way.codes.size) else return []
  label = "Bring back {listed(back.codes)}, and use {figures_label(back.eased)}"
  [Remedy { label, query: back.eased }]
}

// The order in which a last resort looks. It gives up the person's frequency first, then her years,
// and her ticks last of all. Each search that it tries on the way is a place.
fn first_place_with_parts(catalog: [Frozen<Series>], query: Query) -> (Query, List<Span>)? {
  claim if result is some((place, parts)) {
    place.subject == query.subject
      and not parts.is_empty()
      and every span in parts { can_be_met(catalog, Query { ..place, span }) }
  }

  // If her ticked editions have a figure for her years, she keeps both.
  claim if can_be_partly_met(catalog, query) {
    result is some((place, parts))
      and place.left_out == query.left_out
      and every span in parts { is_within(Query { ..place, span }, query) }
  }

  // Her years only give way along with her ticks if no edition at all has a figure for them.
  claim if can_be_partly_met(catalog, Query { ..query, left_out: [] }) {
    result is some((place, parts))
      and (place.left_out == query.left_out
        or every span in parts { is_within(Query { ..place, span }, query) })
  }

  frequencies = [query.frequency] + coarser_than(query.frequency)
  for ticks_tried, left_out in [query.left_out, List<Text>()] {
    invariant ticks_tried == 0 or not can_be_partly_met(catalog, query)
    invariant ticks_tried < 2 or not can_be_partly_met(catalog, Query { ..query, left_out: [] })

    for spans_tried, span in [query.span, query.frequency.years(first_year, last_year)] {
      invariant spans_tried == 0 or not can_be_partly_met(catalog, Query { ..query, left_out })

      for tried, frequency in frequencies {
        invariant every other in frequencies[..tried] {
          has_no_part(catalog, with_frequency(Query { ..query, span, left_out }, other))
        }

        place = with_frequency(Query { ..query, span, left_out }, frequency)
        parts = longest_parts(catalog, place)
        if not parts.is_empty() { return (place, parts) }
      }
    }
  }

  none
}

fn figures_label(query: Query) -> Text {
  "{query.frequency.name} figures for {query.frequency.span_label(query.span)}"
}

// Some unticked editions, and the search with those ticked again.
data BroughtBack { codes: List<Text>, eased: Query }

// Brings back the editions of the chain that needs the fewest. The rest are still distrusted.
fn fewest_brought_back(catalog: [Frozen<Series>], query: Query) -> BroughtBack? {
  claim if result is some(back) {
    can_be_met(catalog, back.eased)
      and spares_other_subjects(back.eased, query, catalog)
      and brings_back_only_for(query, back.eased, catalog)
  }

  chain = try search(catalog, Query { ..query, left_out: [] })
    .min_by(it => it.codes().count(code => query.left_out.has(code)))
  codes = chain.codes()
  eased = Query { ..query, left_out: query.left_out.filter(code => not codes.has(code)) }
  prove answers(chain, eased, catalog)
  prove every code in codes { is_on_subject(code, catalog, query) }
  prove every piece in chain.pieces { reaches_into(piece.series, query) } by {
    prove piece.series.has_figure(query.frequency, piece.span.first)
    prove query.span.convert(query.frequency, query.frequency).has(piece.span.first)
  }

  prove every code in codes {
    any series in catalog { series.code == code and reaches_into(series, query) }
  }

  BroughtBack { codes: codes.filter(code => query.left_out.has(code)), eased }
}

// Whether `eased` leaves out just what `query` does, apart from editions of the query's subject.
spec fn spares_other_subjects(eased: Query, query: Query, catalog: [Frozen<Series>]) -> Bool {
  every code: Text {
    is_on_subject(code, catalog, query) or eased.left_out.has(code) == query.left_out.has(code)
  }
}

// Whether an edition has a figure anywhere in the query's period, at its frequency or a coarser
// one.
spec fn reaches_into(series: Series, query: Query) -> Bool {
  any frequency: Frequency {
    frequency.per_year <= query.frequency.per_year and any period: Period {
      query.span.convert(query.frequency, frequency).has(period)
        and series.has_figure(frequency, period)
    }
  }
}

// One figure is enough to cover a part.
spec fn can_be_partly_met(catalog: [Frozen<Series>], query: Query) -> Bool {
  any series in catalog { query.admits(series) and reaches_into(series, query) }
}

// Whether each edition that `eased` brings back has a figure in the query's period.
spec fn brings_back_only_for(query: Query, eased: Query, catalog: [Frozen<Series>]) -> Bool {
  every code in query.left_out {
    eased.left_out.has(code)
      or any series in catalog { series.code == code and reaches_into(series, query) }
  }
}

// Whether `narrower` asks for some of the query's period, at its frequency or a coarser one.
spec fn is_within(narrower: Query, query: Query) -> Bool {
  narrower.frequency.per_year <= query.frequency.per_year
    and query.span.convert(query.frequency, narrower.frequency).has(narrower.span.first)
    and query.span.convert(query.frequency, narrower.frequency).has(narrower.span.last)
}

// These two carry what `fewest_brought_back` claims of a part over to the whole period.
proof fn a_parts_figures_are_wanted(series: Series, narrower: Query, query: Query) {
  about reaches_into(series, narrower), is_within(narrower, query)
  claim if is_within(narrower, query) and reaches_into(series, narrower) {
    reaches_into(series, query)
  }
}

proof fn a_parts_editions_are_wanted(
  narrower: Query,
  query: Query,
  eased: Query,
  catalog: [Frozen<Series>],
) {
  about brings_back_only_for(narrower, eased, catalog), is_within(narrower, query)
  claim if is_within(narrower, query)
      and narrower.left_out == query.left_out
      and brings_back_only_for(narrower, eased, catalog) {
    brings_back_only_for(query, eased, catalog)
  }
}
