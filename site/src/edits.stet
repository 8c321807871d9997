// The search that the page opens on, and how its controls change a search.
import ./chain { LeastOverlap }
import ./economy { last_year }
import ./least_overlap { OverlapPick, usual_overlap }
import ./periods { Frequency, Period, Span }
import ./query { Query }
import ./series { Series }

pub fn first_query() -> Query {
  Query {
    subject: :construction,
    frequency: :quarterly,
    span: Frequency.quarterly.years(1996, last_year),
    basis: :constant,
    most_joins: 3,
    overlap: OverlapPick { count: usual_overlap(:quarterly), frequency: :quarterly },
  }
}

// The pick of least overlap isn't touched, so coming back to a frequency finds it as it was left.
pub fn with_frequency(query: Query, frequency: Frequency) -> Query {
  claim identical(result, Query { ..query, frequency, span: result.span })

  Query { ..query, frequency, span: query.span.convert(query.frequency, frequency) }
}

pub fn with_overlap(query: Query, count: LeastOverlap) -> Query {
  claim result.least_overlap() == count

  Query { ..query, overlap: OverlapPick { count, frequency: query.frequency } }
}

// An end that's moved past the other one takes it along.
pub fn with_first(query: Query, first: Period) -> Query {
  Query { ..query, span: Span { first, last: max(first, query.span.last) } }
}

pub fn with_last(query: Query, last: Period) -> Query {
  Query { ..query, span: Span { first: min(query.span.first, last), last } }
}

pub fn with_edition(query: Query, code: Str, is_allowed: Bool) -> Query {
  var left_out = query.left_out.filter(other => other != code)
  if not is_allowed { left_out.push(code) }
  Query { ..query, left_out }
}

// The codes of the editions on the query's own subject that it leaves out, on either price basis.
pub fn unticked(catalog: [Frozen<Series>], query: Query) -> List<Text> {
  claim every code: Text {
    result.has(code) == (query.left_out.has(code) and is_on_subject(code, catalog, query))
  }

  catalog
    .filter(series => series.subject == query.subject and query.left_out.has(series.code))
    .map(series => series.code)
}

pub fn with_subject_ticked(catalog: [Frozen<Series>], query: Query) -> Query {
  claim identical(result, Query { ..query, left_out: result.left_out })
  claim every code: Text {
    result.left_out.has(code)
      == (query.left_out.has(code) and not is_on_subject(code, catalog, query))
  }

  codes = unticked(catalog, query)
  Query { ..query, left_out: query.left_out.filter(code => not codes.has(code)) }
}

pub spec fn is_on_subject(code: Text, catalog: [Frozen<Series>], query: Query) -> Bool {
  any series in catalog { series.code == code and series.subject == query.subject }
}
