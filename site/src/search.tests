import random
import ./helpers { edition }
import ./series { Amount }

fn query() -> Query {
  Query {
    subject: :construction,
    frequency: :annual,
    span: Span { first: 2000, last: 2007 },
    basis: none,
    most_joins: 3,
    least_overlap: 2,
  }
}

fn found(catalog: [Series], query: Query) -> List<Text> {
  search(catalog.map(series => Frozen.of(series)), query).map(chain => chain.codes().join(" "))
}

// A links straight to C, but badly. By way of B, each link is exact.
fn shortcut() -> List<Series> {
  [
    edition("C", 2004, [50, 60, 70, 80]),
    edition("A", 2000, [10, 20, 30, 40, 50, 90]),
    Series { ..edition("B", 2002, [30, 40, 50, none, 70]), introduced: 2003 },
  ]
}

test "fewer joins come first, unless agreement is to" {
  expect found(shortcut(), query()) == ["A C", "A B C"]
  expect found(shortcut(), Query { ..query(), order: :agreement }) == ["A B C", "A C"]
}

test "the query's limits rule chains out" {
  expect found(shortcut(), Query { ..query(), most_joins: 1 }) == ["A C"]
  expect found(shortcut(), Query { ..query(), left_out: ["B"] }) == ["A C"]
  expect found(shortcut(), Query { ..query(), least_overlap: 3 }).is_empty()
  expect found(shortcut(), Query { ..query(), basis: :current }).is_empty()
  expect found(shortcut(), Query { ..query(), subject: :retail }).is_empty()
  expect found([], query()).is_empty()
}

test "of two single series, the newer edition comes first" {
  recent = Query { ..query(), span: Span { first: 2004, last: 2004 } }
  expect found(shortcut(), recent) == ["C", "B", "A"]
}

test "of two chains that rank alike, the one that ends in the newer edition comes first" {
  // Every link is exact. The chain that ends in the newest edition starts in the oldest.
  catalog = [
    Series { ..edition("A", 2000, [1, 2, 3, 4]), introduced: 1 },
    Series { ..edition("B", 2000, [1, 2, 3, 4, 5, 6]), introduced: 2 },
    Series { ..edition("C", 2004, [5, 6, 7, 8]), introduced: 3 },
    Series { ..edition("D", 2002, [3, 4, 5, 6, 7, 8]), introduced: 4 },
  ]
  for order in Order.all {
    ranked = found(catalog, Query { ..query(), order })
    expect ranked[..2].sorted() == ["A D", "B D"] and ranked[2..] == ["B C"]
  }
}

test "a tie is only broken by the edition once the mismatches are equal" {
  catalog = [
    edition("A", 2000, [10, 20, 30, 40, 50, 60]),
    Series { ..edition("B", 2004, [50, 60, 70, 80]), introduced: 2004 },
    Series { ..edition("C", 2004, [50, 61, 70, 80]), introduced: 2005 },
  ]
  for order in Order.all {
    expect found(catalog, Query { ..query(), order }) == ["A B", "A C"]
  }
}

test "asking for either basis doesn't mix them" {
  older = edition("A", 2000, [1, 2, 3, 4, 5, 6])
  newer = edition("B", 2004, [5, 6, 7, 8], basis: :current)
  expect found([older, newer], query()).is_empty()
  expect found([Series { ..older, basis: :current }, newer], query()) == ["A B"]
}

// The model below is written from the brief, and calls none of the code that it checks.

fn model_figure(series: Series, frequency: Frequency, period: Int) -> Int? {
  var total = 0, months = 0
  for index, figure in series.figures {
    length = 12 / series.frequency.per_year
    start = (series.first + index) * length
    if start / (12 / frequency.per_year) == period and figure is some(amount) {
      total += amount
      months += length
    }
  }

  if months == 12 / frequency.per_year { total } else { none }
}

fn model_can_join(older: Series, newer: Series, query: Query) -> Bool {
  var shared = 0
  for period in 2000 * query.frequency.per_year..2010 * query.frequency.per_year {
    has_both =
      [older, newer].all(series => model_figure(series, query.frequency, period) is not none)
    if has_both { shared += 1 }
  }

  older.basis == newer.basis
    and older.introduced < newer.introduced
    and shared >= query.least_overlap
}

// Walks back through the wanted periods, and moves to the next edition whenever one has no figure.
fn model_covers(newest_first: [Series], query: Query) -> Bool {
  var at = 0
  for period in reverse query.span.first..=query.span.last {
    if model_figure(newest_first[at], query.frequency, period) is not none { continue }
    if period == query.span.last or at + 1 == newest_first.size { return false }
    at += 1
    if model_figure(newest_first[at], query.frequency, period) is none { return false }
    if not model_can_join(newest_first[at], newest_first[at - 1], query) { return false }
  }

  at + 1 == newest_first.size
}

// Tries every subset of the catalog.
fn model_search(catalog: [Series], query: Query) -> List<Text> {
  var answers = List<Text>()
  for bits in 1..(1 << catalog.size) {
    var chosen = List<Series>()
    for index, series in catalog {
      if (bits >> index) & 1 == 1 { chosen.push(series) }
    }

    chosen.sort_by(series => series.introduced)
    if chosen.size <= query.most_joins + 1
        and chosen.all(series => (query.basis else series.basis) == series.basis)
        and model_covers(chosen.reversed(), query) {
      answers.push(chosen.map(series => series.code).join(" "))
    }
  }

  answers
}

fn random_edition(edit rng: random.Rng, number: Int) -> Series {
  frequency = if rng.chance(0.5) { Frequency.monthly } else { :quarterly }
  size = rng.between(frequency.per_year, 4 * frequency.per_year)
  var figures = List<Amount?>()
  for _ in 0..size {
    figures.push(if rng.chance(0.02) { none } else { 1 + rng.below(99) })
  }

  basis = if rng.chance(0.1) { Basis.current } else { :constant }
  series = edition("E{number}", 2000 + number * 2 / 3, figures, frequency: frequency, basis: basis)
  Series {
    ..series,
    first: series.first + rng.below(frequency.per_year),
    introduced: number + rng.below(2),
  }
}

test "the search finds just the chains that trying every subset does" {
  set_time_limit(120s)

  var rng = random.new(1), most_joins_seen = 0
  for _ in 0..150 {
    catalog = List.filled_by(6, number => random_edition(edit rng, number))
    first = 2000 * 4 + rng.below(10)
    wanted = Query {
      ..query(),
      frequency: :quarterly,
      span: Span { first, last: first + rng.below(20) },
      basis: if rng.chance(0.5) { Basis.constant } else { none },
      most_joins: rng.between(1, join_limit),
      least_overlap: rng.between(2, 3),
    }

    answers = found(catalog, wanted)
    expect answers.sorted() == model_search(catalog, wanted).sorted()
    for answer in answers {
      most_joins_seen = max(most_joins_seen, answer.words().list().size - 1)
    }
  }

  expect most_joins_seen >= 3
}
