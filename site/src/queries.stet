// The queries that the page can ask: the first one, how its controls change one, and how one is
// kept in the address.
import ./chain { LeastOverlap }
import ./economy { first_year, last_year }
import ./link { Method }
import ./linking { Linking, Move }
import ./overlaps { OverlapPick, overlap_choices, usual_overlap }
import ./periods { Frequency, Period, Span }
import ./ranking { Order }
import ./search { Joins, Query }
import ./series { Basis, Series, Subject }

pub fn first_query() -> Query {
  Query {
    subject: :construction,
    frequency: :quarterly,
    span: Frequency.quarterly.years(1996, last_year),
    basis: :constant,
    most_joins: 3,
    overlap: OverlapPick { count: usual_overlap(:quarterly), frequency: :quarterly },
  }
}

pub fn with_frequency(query: Query, frequency: Frequency) -> Query {
  claim identical(result, Query { ..query, frequency, span: result.span })

  // An overlap that the person chose never gets shorter, up to the three years that every frequency
  // offers. Nor does the usual one, unless the periods do.
  spec pick = query.overlap
  spec months = pick.count * 12 / pick.frequency.per_year
  claim if pick.count != usual_overlap(pick.frequency)
      or frequency.per_year <= pick.frequency.per_year {
    result.least_overlap() * 12 / frequency.per_year >= min(months, 36)
  }

  Query { ..query, frequency, span: query.span.convert(query.frequency, frequency) }
}

// Coming back to a frequency finds the least overlap as it was left.
pub proof fn a_look_elsewhere_keeps_the_overlap(query: Query, other: Frequency) {
  require query.frequency.year_of(query.span.last) <= 9999
  claim with_frequency(with_frequency(query, other), query.frequency).least_overlap()
    == query.least_overlap()
}

pub fn with_overlap(query: Query, count: LeastOverlap) -> Query {
  claim result.least_overlap() == count

  Query { ..query, overlap: OverlapPick { count, frequency: query.frequency } }
}

// An end that's moved past the other one takes it along.
pub fn with_first(query: Query, first: Period) -> Query {
  Query { ..query, span: Span { first, last: max(first, query.span.last) } }
}

pub fn with_last(query: Query, last: Period) -> Query {
  Query { ..query, span: Span { first: min(query.span.first, last), last } }
}

pub fn with_edition(query: Query, code: Str, is_allowed: Bool) -> Query {
  var left_out = query.left_out.filter(other => other != code)
  if not is_allowed { left_out.push(code) }
  Query { ..query, left_out }
}

// The codes of the editions on the query's own subject that it leaves out, on either price basis.
pub fn unticked(catalog: [Frozen<Series>], query: Query) -> List<Text> {
  claim every code: Text {
    result.has(code) == (query.left_out.has(code) and is_on_subject(code, catalog, query))
  }

  catalog
    .filter(series => series.subject == query.subject and query.left_out.has(series.code))
    .map(series => series.code)
}

pub fn with_subject_ticked(catalog: [Frozen<Series>], query: Query) -> Query {
  claim identical(result, Query { ..query, left_out: result.left_out })
  claim every code: Text {
    result.left_out.has(code)
      == (query.left_out.has(code) and not is_on_subject(code, catalog, query))
  }

  codes = unticked(catalog, query)
  Query { ..query, left_out: query.left_out.filter(code => not codes.has(code)) }
}

pub spec fn is_on_subject(code: Text, catalog: [Frozen<Series>], query: Query) -> Bool {
  any series in catalog { series.code == code and series.subject == query.subject }
}

// `chosen` has the codes of the finalist that's open, and is empty for whichever is best.
pub fn address(query: Query, linking: Linking, chosen: [Text] = []) -> Href {
  (from, to) = (query.frequency.code(query.span.first), query.frequency.code(query.span.last))
  basis = query.basis?.name else "either"
  overlap = "{query.overlap.count}-{query.overlap.frequency.name}"
  (without, chain) = (query.left_out.join("."), chosen.join("."))
  moves = linking.moves.map(move_code).join(".")
  "?subject={query.subject.name}&frequency={query.frequency.name}&from={from}&to={to}&basis={basis}&joins={query.most_joins}&overlap={overlap}&order={query.order.name}&without={without}&chain={chain}&link={linking.method.name}&moves={moves}"
}

// The date is that of the longest period that starts in the move's month, so it loses nothing.
fn move_code(move: Move) -> Text {
  frequency = Frequency.all.last_where(it => move.month % (12 / it.per_year) == 0)
    else panic("the month itself starts then")
  "{move.older}_{move.newer}_{frequency.code(move.period(frequency))}"
}

// An address may have been edited by hand, so a part that makes no sense gets its usual value.
pub fn read_query(parameter: fn(Str) -> Text) -> Query {
  frequency = Frequency.from_name(parameter("frequency")) else :quarterly
  usual = with_frequency(first_query(), frequency)
  first = read_period(parameter("from"), frequency) else usual.span.first
  last = read_period(parameter("to"), frequency) else usual.span.last
  basis = parameter("basis")
  Query {
    subject: Subject.from_name(parameter("subject")) else usual.subject,
    frequency,
    span: Span { first: min(first, last), last: max(first, last) },
    basis: if basis == "either" { none } else { Basis.from_name(basis) else :constant },
    most_joins: read_joins(parameter("joins")) else usual.most_joins,
    overlap: read_overlap(parameter("overlap"), frequency) else usual.overlap,
    order: Order.from_name(parameter("order")) else usual.order,
    left_out: read_codes(parameter("without")),
  }
}

pub fn read_linking(parameter: fn(Str) -> Text) -> Linking {
  Linking {
    method: Method.from_name(parameter("link")) else :overlap,
    moves: read_codes(parameter("moves")).filter_map(text => read_move(text)),
  }
}

// The date can be at any frequency, whatever the address's own is.
fn read_move(text: Str) -> Move? {
  [older, newer, date] = text.split('_').list() else return none
  for frequency in Frequency.all {
    return Move(older, newer, frequency, frequency.read(date) else continue)
  }

  none
}

pub fn read_codes(text: Str) -> List<Text> {
  var codes = List<Text>()
  for code in text.split('.') {
    if not code.is_empty() { codes.push(code) }
  }

  codes
}

fn read_joins(text: Str) -> Joins? { Joins.of(try text.to_int()) }

// Reads "8-quarterly". A bare count was picked at the address's own frequency.
fn read_overlap(text: Str, own: Frequency) -> OverlapPick? {
  (digits, name) = text.cut('-')
  frequency = try Frequency.from_name(name else own.name)
  count = try overlap_choices(frequency).first_where(choice => "{choice}" == digits)
  OverlapPick { count, frequency }
}

fn read_period(text: Str, frequency: Frequency) -> Period? {
  years = frequency.years(first_year, last_year)
  (try frequency.read(text)).clamp(years.first, years.last)
}
