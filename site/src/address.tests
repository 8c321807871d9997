import ./catalog { catalog }

type Index = Int where 0 <= it < 612

// One part of what follows the "?" of an address that needs no escapes.
fn part(parameters: Str, name: Str) -> Text {
  pairs = parameters.split('&').list().map(pair => pair.cut('='))
  pairs.first_where(pair => pair.0 == name)?.1 else ""
}

fn read(parameters: Str) -> Query { read_query(name => part(parameters, name)) }

fn linking_in(parameters: Str) -> Linking { read_linking(name => part(parameters, name)) }

test "each part of an address is read into its own part of the search" {
  expect read(
    "subject=retail&frequency=monthly&from=2001-02&to=2003-11&basis=current&joins=1&overlap=24"
      + "&order=agreement&without=RET-C85.RET-V10"
  )
    == Query {
      subject: :retail,
      frequency: :monthly,
      span: Span { first: 2001 * 12 + 1, last: 2003 * 12 + 10 },
      basis: :current,
      most_joins: 1,
      overlap: OverlapPick { count: 24, frequency: :monthly },
      order: :agreement,
      left_out: ["RET-C85", "RET-V10"],
    }
}

test "any search that the form can make comes back from its address" (
  subject: Subject,
  frequency: Frequency,
  ends: (Index, Index),
  basis: Basis?,
  most_joins: Joins,
  overlap: Index,
  picked_at: Frequency,
  order: Order,
  left_out: List<Index>,
) {
  years = frequency.years(first_year, last_year)
  (a, b) = (years.first + ends.0 % years.length(), years.first + ends.1 % years.length())
  choices = overlap_choices(picked_at)
  query = Query {
    subject,
    frequency,
    span: Span { first: min(a, b), last: max(a, b) },
    basis,
    most_joins,
    overlap: OverlapPick { count: choices[overlap % choices.size], frequency: picked_at },
    order,
    left_out: left_out.map(index => catalog[index % catalog.size].code),
  }

  written = "{address(query, Linking {})}"
  expect read(written.strip_prefix("?") else panic("it's only a query string")) == query
}

test "the usual overlap is 12 months, 4 quarters or 2 years, and an address can't go under two" {
  for (frequency, usual) in [("monthly", 12), ("quarterly", 4), ("annual", 2)] {
    for overlap in ["", "1", "0", "-4", "1-annual", "3-weekly", "3-", "36-annual"] {
      expect read("frequency={frequency}&overlap={overlap}").least_overlap() == usual
    }
  }
}

test "an address can ask for up to four joins" {
  expect ["-1", "0", "4", "5"].map(joins => Int(read("joins={joins}").most_joins)) == [3, 0, 4, 3]
}

test "an address's ends are put in order, and kept to the catalog's years" {
  expect read("frequency=annual&from=2010&to=1990").span == Span { first: 1990, last: 2010 }
  expect read("frequency=monthly&from=9999-12&to=0-01").span
    == Span { first: 1975 * 12, last: 2025 * 12 + 11 }
}

test "every edition's code can be kept in the address" {
  codes = catalog.map(series => series.code)
  written = "{address(Query { ..first_query(), left_out: codes }, Linking {})}"
  expect read(written[1..]).left_out == codes
}

test "an address with a bare count of periods has that as its pick" {
  for frequency in Frequency.all {
    for count in overlap_choices(frequency) {
      expect read("frequency={frequency.name}&overlap={count}").overlap
        == OverlapPick { count, frequency }
    }
  }
}

test "the method and the moves come back from the address as they were, at any frequency" (
  method: Method,
  frequency: Frequency,
  moves: List<(Index, Index, Index)>,
) {
  asked = moves.map(((older, newer, month)) => Move {
    older: catalog[older % catalog.size].code,
    newer: catalog[newer % catalog.size].code,
    month: first_year * 12 + month,
  })

  query = with_frequency(first_query(), frequency)
  written = "{address(query, Linking { method, moves: asked })}"
  expect linking_in(written[1..]) == Linking { method, moves: asked }
  expect read(written[1..]) == query
}

test "a method or a move that makes no sense is passed over" {
  expect linking_in("") == Linking { method: :overlap, moves: [] }
  expect linking_in("link=magic&moves=A_B.A_B_2002-Q5..A_B_2002_C.A_B_-1.A_B_10000.C_D_9999-12")
    == Linking { method: :overlap, moves: [Move { older: "C", newer: "D", month: 119_999 }] }
}
