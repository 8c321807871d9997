// The search that the page opens on, and how its controls change a search.
import ./chain { LeastOverlap }
import ./economy { last_year }
import ./least_overlap { OverlapPick, usual_overlap }
import ./periods { Frequency, Period, Span }
import ./query { Query }
import ./series { Series }

pub fn first_query() -> Query {
  Query {
    subject: :construction,
    frequency: :quarterly,
    span: Frequency.quarterly.years(1996, last_year),
    basis: :constant,
    most_joins: 3,
    overlap: OverlapPick { count: usual_overlap(:quarterly), frequency: :quarterly },
  }
}

pub fn with_frequency(query: Query, frequency: Frequency) -> Query {
  claim identical(result, Query { ..query, frequency, span: result.span })

  // An overlap that the person chose never gets shorter, up to the three years that every frequency
  // offers. Nor does the usual one, unless the periods do.
  spec pick = query.overlap
  spec months = pick.count * 12 / pick.frequency.per_year
  claim if pick.count != usual_overlap(pick.frequency)
      or frequency.per_year <= pick.frequency.per_year {
    result.least_overlap() * 12 / frequency.per_year >= min(months, 36)
  }

  Query { ..query, frequency, span: query.span.convert(query.frequency, frequency) }
}

// Coming back to a frequency finds the least overlap as it was left.
pub proof fn a_look_elsewhere_keeps_the_overlap(query: Query, other: Frequency) {
  require query.frequency.year_of(query.span.last) <= 9999
  claim with_frequency(with_frequency(query, other), query.frequency).least_overlap()
    == query.least_overlap()
}

pub fn with_overlap(query: Query, count: LeastOverlap) -> Query {
  claim result.least_overlap() == count

  Query { ..query, overlap: OverlapPick { count, frequency: query.frequency } }
}

// An end that's moved past the other one takes it along.
pub fn with_first(query: Query, first: Period) -> Query {
  Query { ..query, span: Span { first, last: max(first, query.span.last) } }
}

pub fn with_last(query: Query, last: Period) -> Query {
  Query { ..query, span: Span { first: min(query.span.first, last), last } }
}

pub fn with_edition(query: Query, code: Str, is_allowed: Bool) -> Query {
  var left_out = query.left_out.filter(other => other != code)
  if not is_allowed { left_out.push(code) }
  Query { ..query, left_out }
}

// The codes of the editions on the query's own subject that it leaves out, on either price basis.
pub fn unticked(catalog: [Frozen<Series>], query: Query) -> List<Text> {
  claim every code: Text {
    result.has(code) == (query.left_out.has(code) and is_on_subject(code, catalog, query))
  }

  catalog
    .filter(series => series.subject == query.subject and query.left_out.has(series.code))
    .map(series => series.code)
}

pub fn with_subject_ticked(catalog: [Frozen<Series>], query: Query) -> Query {
  claim identical(result, Query { ..query, left_out: result.left_out })
  claim every code: Text {
    result.left_out.has(code)
      == (query.left_out.has(code) and not is_on_subject(code, catalog, query))
  }

  codes = unticked(catalog, query)
  Query { ..query, left_out: query.left_out.filter(code => not codes.has(code)) }
}

pub spec fn is_on_subject(code: Text, catalog: [Frozen<Series>], query: Query) -> Bool {
  any series in catalog { series.code == code and series.subject == query.subject }
}
