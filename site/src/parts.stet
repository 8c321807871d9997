// How much of a search's period can be covered, when the whole of it can't. A part is a Span.
import ./edits { with_last }
import ./periods { Period, Span }
import ./query { Query }
import ./search { answers, can_be_met, furthest }
import ./series { Series }

// The longest parts of the query's period that can be covered, from the latest. Such a part can
// only end where the period does, or where some edition's figures stop.
pub fn longest_parts(catalog: [Frozen<Series>], query: Query) -> List<Span> {
  claim every span in result { can_be_met(catalog, Query { ..query, span }) }
  claim every span in result { query.span.has(span.first) and query.span.has(span.last) }
  claim if result.is_empty() { has_no_part(catalog, query) }

  editions = catalog.filter(series => query.admits(series))
  var parts = List<Span>()
  for last in reverse query.span.first..=query.span.last {
    invariant every span in parts { can_be_met(catalog, Query { ..query, span }) }
    invariant every span in parts { query.span.has(span.first) and query.span.has(span.last) }
    invariant if parts.is_empty() {
      every period: Period {
        if last < period <= query.span.last { not can_supply(catalog, query, period) }
      }
    }

    is_end = last == query.span.last
      or editions.any(
        series => series.has_figure(query.frequency, last)
          and not series.has_figure(query.frequency, last + 1)
      )
    if is_end and furthest(editions, with_last(query, last)) is some(chain) {
      prove answers(chain, Query { ..query, span: chain.span }, catalog)
      parts.push(chain.span)
    }
  }

  most = parts.map(span => span.length()).max() else return []
  parts.filter(span => span.length() == most)
}

pub spec fn has_no_part(catalog: [Frozen<Series>], query: Query) -> Bool {
  every period: Period {
    if query.span.has(period) { not can_supply(catalog, query, period) }
  }
}

// Whether an edition that fits the query has this one period, at the query's own frequency.
spec fn can_supply(catalog: [Frozen<Series>], query: Query, period: Period) -> Bool {
  any series in catalog {
    query.admits(series) and series.has_figure(query.frequency, period)
  }
}
