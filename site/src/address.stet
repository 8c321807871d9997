// How a search, its method and moves, and the open finalist are kept in the address.
import ./economy { first_year, last_year }
import ./edits { first_query, with_frequency }
import ./least_overlap { OverlapPick, overlap_choices }
import ./link { Method }
import ./linking { Linking, Move }
import ./periods { Frequency, Period, Span }
import ./query { Joins, Query }
import ./ranking { Order }
import ./series { Basis, Subject }

// `chosen` has the codes of the finalist that's open, and is empty for whichever is best.
pub fn address(query: Query, linking: Linking, chosen: [Text] = []) -> Href {
  (from, to) = (query.frequency.code(query.span.first), query.frequency.code(query.span.last))
  basis = query.basis?.name else "either"
  overlap = "{query.overlap.count}-{query.overlap.frequency.name}"
  (without, chain) = (query.left_out.join("."), chosen.join("."))
  moves = linking.moves.map(move_code).join(".")
  "?subject={query.subject.name}&frequency={query.frequency.name}&from={from}&to={to}&basis={basis}&joins={query.most_joins}&overlap={overlap}&order={query.order.name}&without={without}&chain={chain}&link={linking.method.name}&moves={moves}"
}

// The date is that of the longest period that starts in the move's month, so it loses nothing.
fn move_code(move: Move) -> Text {
  frequency = Frequency.all.last_where(it => move.month % (12 / it.per_year) == 0)
    else panic("the month itself starts then")
  "{move.older}_{move.newer}_{frequency.code(move.period(frequency))}"
}

// An address may have been edited by hand, so a part that makes no sense gets its usual value.
pub fn read_query(parameter: fn(Str) -> Text) -> Query {
  frequency = Frequency.from_name(parameter("frequency")) else :quarterly
  usual = with_frequency(first_query(), frequency)
  first = read_period(parameter("from"), frequency) else usual.span.first
  last = read_period(parameter("to"), frequency) else usual.span.last
  basis = parameter("basis")
  Query {
    subject: Subject.from_name(parameter("subject")) else usual.subject,
    frequency,
    span: Span { first: min(first, last), last: max(first, last) },
    basis: if basis == "either" { none } else { Basis.from_name(basis) else :constant },
    most_joins: read_joins(parameter("joins")) else usual.most_joins,
    overlap: read_overlap(parameter("overlap"), frequency) else usual.overlap,
    order: Order.from_name(parameter("order")) else usual.order,
    left_out: read_codes(parameter("without")),
  }
}

pub fn read_linking(parameter: fn(Str) -> Text) -> Linking {
  Linking {
    method: Method.from_name(parameter("link")) else :overlap,
    moves: read_codes(parameter("moves")).filter_map(text => read_move(text)),
  }
}

// The date can be at any frequency, whatever the address's own is.
fn read_move(text: Str) -> Move? {
  [older, newer, date] = text.split('_').list() else return none
  for frequency in Frequency.all {
    return Move(older, newer, frequency, frequency.read(date) else continue)
  }

  none
}

pub fn read_codes(text: Str) -> List<Text> {
  var codes = List<Text>()
  for code in text.split('.') {
    if not code.is_empty() { codes.push(code) }
  }

  codes
}

fn read_joins(text: Str) -> Joins? { Joins.of(try text.to_int()) }

// Reads "8-quarterly". A bare count was picked at the address's own frequency.
fn read_overlap(text: Str, own: Frequency) -> OverlapPick? {
  (digits, name) = text.cut('-')
  frequency = try Frequency.from_name(name else own.name)
  count = try overlap_choices(frequency).first_where(choice => "{choice}" == digits)
  OverlapPick { count, frequency }
}

fn read_period(text: Str, frequency: Frequency) -> Period? {
  years = frequency.years(first_year, last_year)
  (try frequency.read(text)).clamp(years.first, years.last)
}
