// When nothing is found, the nearby searches that would work.
import ./economy { first_year, last_year }
import ./overlaps { overlap_choices }
import ./periods { Frequency, Period, Span }
import ./queries { is_on_subject, unticked, with_frequency, with_last, with_overlap }
import ./search { Query, answers, can_be_met, furthest, join_limit, search }
import ./series { Basis, Series }
import ./wording { listed }

pub data Remedy { key label: Text, query: Query }

// Each is the smallest change of its kind that finds something.
pub fn remedies(catalog: [Frozen<Series>], query: Query) -> List<Remedy> {
  claim every remedy in result { can_be_met(catalog, remedy.query) }
  claim every remedy in result { spares_other_subjects(remedy.query, query, catalog) }
  claim if can_be_partly_met(catalog, Query { ..query, left_out: [] }) {
    every remedy in result { brings_back_only_for(query, remedy.query, catalog) }
  }

  kinds = [
    fewest_brought_back(catalog, query),
    more_joins(query),
    shorter_overlaps(query),
    shorter_span(catalog, query),
    coarser_frequencies(query),
    other_bases(query),
  ]
  prove every kind in kinds {
    every remedy in kind {
      spares_other_subjects(remedy.query, query, catalog)
        and brings_back_only_for(query, remedy.query, catalog)
    }
  }

  found = kinds.filter_map(
    kind => kind.first_where(remedy => not search(catalog, remedy.query).is_empty())
  )
  if found.is_empty() { last_resort(catalog, query) } else { found }
}

// Whether `eased` leaves out just what `query` does, apart from editions of the query's subject.
spec fn spares_other_subjects(eased: Query, query: Query, catalog: [Frozen<Series>]) -> Bool {
  every code: Text {
    is_on_subject(code, catalog, query) or eased.left_out.has(code) == query.left_out.has(code)
  }
}

// Whether an edition has a figure in the query's period, at its frequency or a coarser one.
spec fn has_figure_in(series: Series, query: Query) -> Bool {
  any frequency: Frequency {
    frequency.per_year <= query.frequency.per_year and any period: Period {
      query.span.convert(query.frequency, frequency).has(period)
        and series.has_figure(frequency, period)
    }
  }
}

// One figure is enough to cover a part.
spec fn can_be_partly_met(catalog: [Frozen<Series>], query: Query) -> Bool {
  any series in catalog { query.admits(series) and has_figure_in(series, query) }
}

// Whether each edition that `eased` brings back has a figure in the query's period.
spec fn brings_back_only_for(query: Query, eased: Query, catalog: [Frozen<Series>]) -> Bool {
  every code in query.left_out {
    eased.left_out.has(code)
      or any series in catalog { series.code == code and has_figure_in(series, query) }
  }
}

// Whether `part` asks for some of the query's period, at its frequency or a coarser one.
spec fn is_part_of(part: Query, query: Query) -> Bool {
  part.frequency.per_year <= query.frequency.per_year
    and query.span.convert(query.frequency, part.frequency).has(part.span.first)
    and query.span.convert(query.frequency, part.frequency).has(part.span.last)
}

// These two carry what `fewest_brought_back` claims of a part over to the whole period.
proof fn a_parts_figures_are_wanted(series: Series, part: Query, query: Query) {
  about has_figure_in(series, part), is_part_of(part, query)
  claim if is_part_of(part, query) and has_figure_in(series, part) { has_figure_in(series, query) }
}

proof fn a_parts_editions_are_wanted(
  part: Query,
  query: Query,
  eased: Query,
  catalog: [Frozen<Series>],
) {
  about brings_back_only_for(part, eased, catalog), is_part_of(part, query)
  claim if is_part_of(part, query)
      and part.left_out == query.left_out
      and brings_back_only_for(part, eased, catalog) {
    brings_back_only_for(query, eased, catalog)
  }
}

// Brings back the editions of the chain that needs the fewest. The rest are still distrusted.
fn fewest_brought_back(catalog: [Frozen<Series>], query: Query) -> List<Remedy> {
  claim every remedy in result { can_be_met(catalog, remedy.query) }
  claim every remedy in result { spares_other_subjects(remedy.query, query, catalog) }
  claim every remedy in result { brings_back_only_for(query, remedy.query, catalog) }

  chain = search(catalog, Query { ..query, left_out: [] })
      .min_by(it => it.codes().count(code => query.left_out.has(code)))
    else return []
  codes = chain.codes()
  eased = Query { ..query, left_out: query.left_out.filter(code => not codes.has(code)) }
  prove answers(chain, eased, catalog)
  prove every code in codes { is_on_subject(code, catalog, query) }
  prove every piece in chain.pieces { has_figure_in(piece.series, query) } by {
    prove chain.span.has(piece.span.first)
    prove piece.series.has_figure(query.frequency, piece.span.first)
    prove query.span.convert(query.frequency, query.frequency).has(piece.span.first)
  }

  prove every code in codes {
    any series in catalog { series.code == code and has_figure_in(series, query) }
  }

  needed = codes.filter(code => query.left_out.has(code))
  [Remedy { label: "Bring back {listed(needed)}", query: eased }]
}

fn more_joins(query: Query) -> List<Remedy> {
  List.filled_by(join_limit - query.most_joins, extra => {
    most_joins = query.most_joins + extra + 1
    Remedy {
      label: "Allow {most_joins.with_noun("join", "joins")}",
      query: Query { ..query, most_joins },
    }
  })
}

fn shorter_overlaps(query: Query) -> List<Remedy> {
  shorter = overlap_choices(query.frequency).filter(count => count < query.least_overlap())
  shorter.reversed().map(least_overlap => Remedy {
    label: "Accept an overlap of {query.frequency.count_label(least_overlap)}",
    query: with_overlap(query, least_overlap),
  })
}

fn shorter_span(catalog: [Frozen<Series>], query: Query) -> List<Remedy> {
  claim every remedy in result { remedy.query.left_out == query.left_out }

  part = longest_parts(catalog, query).first() else return []
  [Remedy { label: "Settle for {part.frequency.span_label(part.span)}", query: part }]
}

fn coarser_frequencies(query: Query) -> List<Remedy> {
  coarser_than(query.frequency).map(frequency => Remedy {
    label: "Use {frequency.name} figures",
    query: with_frequency(query, frequency),
  })
}

fn other_bases(query: Query) -> List<Remedy> {
  Basis.all.filter(basis => query.basis != basis).map(basis => Remedy {
    label: "Use figures that are {basis.phrase}",
    query: Query { ..query, basis },
  })
}

fn coarser_than(frequency: Frequency) -> List<Frequency> {
  Frequency.all.filter(other => other.per_year < frequency.per_year)
}

// The queries for the longest parts of its span that can be covered, from the latest. Such a part
// can only end where the span does, or where some edition's figures stop.
fn longest_parts(catalog: [Frozen<Series>], query: Query) -> List<Query> {
  claim every part in result { can_be_met(catalog, part) }
  claim every part in result {
    part.subject == query.subject and part.left_out == query.left_out
  }

  claim every part in result {
    part.frequency == query.frequency
      and query.span.has(part.span.first)
      and query.span.has(part.span.last)
  }

  claim if result.is_empty() {
    every period: Period {
      if query.span.has(period) { not has_any_figure(catalog, query, period) }
    }
  }

  editions = catalog.filter(series => query.admits(series))
  var parts = List<Span>()
  for last in reverse query.span.first..=query.span.last {
    invariant every span in parts { can_be_met(catalog, Query { ..query, span }) }
    invariant every span in parts { query.span.has(span.first) and query.span.has(span.last) }
    invariant if parts.is_empty() {
      every period: Period {
        if last < period <= query.span.last { not has_any_figure(catalog, query, period) }
      }
    }

    is_end = last == query.span.last
      or editions.any(
        series => series.has_figure(query.frequency, last)
          and not series.has_figure(query.frequency, last + 1)
      )
    if is_end and furthest(editions, with_last(query, last)) is some(chain) {
      prove answers(chain, Query { ..query, span: chain.span }, catalog)
      parts.push(chain.span)
    }
  }

  most = parts.map(span => span.length()).max() else return []
  parts.filter(span => span.length() == most).map(span => Query { ..query, span })
}

spec fn has_any_figure(catalog: [Frozen<Series>], query: Query, period: Period) -> Bool {
  any series in catalog {
    query.admits(series) and series.has_figure(query.frequency, period)
  }
}

// When no single change is enough, this offers the most that the ticked editions have. It only
// brings an edition back if all that could help were left out.
fn last_resort(catalog: [Frozen<Series>], query: Query) -> List<Remedy> {
  claim every remedy in result { can_be_met(catalog, remedy.query) }
  claim every remedy in result { spares_other_subjects(remedy.query, query, catalog) }
  claim if can_be_partly_met(catalog, Query { ..query, left_out: [] }) {
    every remedy in result { brings_back_only_for(query, remedy.query, catalog) }
  }

  if most_there_is(catalog, query).first() is some(part) {
    return [Remedy { label: "Use {figures_label(part)}", query: part }]
  }

  parts = most_there_is(catalog, Query { ..query, left_out: [] })
    .map(part => Query { ..part, left_out: copy query.left_out })
  ways = parts.flat_map(part => fewest_brought_back(catalog, part))
  prove every way in ways {
    any part in parts { brings_back_only_for(part, way.query, catalog) }
  }

  prove if can_be_partly_met(catalog, Query { ..query, left_out: [] }) {
    every part in parts { is_part_of(part, query) and part.left_out == query.left_out }
  }

  remedy = ways.max_by(way => unticked(catalog, way.query).size) else return []
  [Remedy { ..remedy, label: "{remedy.label}, and use {figures_label(remedy.query)}" }]
}

// The longest parts of the query's period that can be covered, or if there are none, of any years.
fn most_there_is(catalog: [Frozen<Series>], query: Query) -> List<Query> {
  claim every part in result { can_be_met(catalog, part) }
  claim every part in result {
    part.subject == query.subject and part.left_out == query.left_out
  }

  claim if can_be_partly_met(catalog, query) {
    every part in result { is_part_of(part, query) }
  }

  parts = nearest_parts(catalog, query)
  if not parts.is_empty() { return parts }
  nearest_parts(catalog, Query { ..query, span: query.frequency.years(first_year, last_year) })
}

// The longest parts at the query's frequency, or else at the nearest coarser one that has any.
fn nearest_parts(catalog: [Frozen<Series>], query: Query) -> List<Query> {
  claim every part in result { can_be_met(catalog, part) }
  claim every part in result {
    part.subject == query.subject and part.left_out == query.left_out
  }

  claim every part in result { is_part_of(part, query) }
  claim if can_be_partly_met(catalog, query) { not result.is_empty() }

  for frequency in [query.frequency] + coarser_than(query.frequency) {
    parts = longest_parts(catalog, with_frequency(query, frequency))
    if not parts.is_empty() { return parts }
  }

  []
}

fn figures_label(query: Query) -> Text {
  "{query.frequency.name} figures for {query.frequency.span_label(query.span)}"
}
