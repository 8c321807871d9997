import ./catalog { catalog }
import ./chain { Chain }
import ./diagnosis { diagnose }
import ./edits { first_query }
import ./query { Joins }
import ./random_cases { random_dead_ends }
import ./series { Subject }

type Year = Int where first_year <= it <= last_year

fn labels(query: Query) -> List<Text> { remedies(catalog, query).map(remedy => remedy.label) }

test "the part to settle for may be the end of the period, or come before a missing month" {
  expect labels(Query { ..first_query(), basis: :current })
    == ["Settle for 2004 Q1 – 2025 Q4", "Use figures that are inflation-adjusted"]
  expect labels(Query { ..first_query(), subject: :retail })
    == ["Settle for 1996 Q1 – 2020 Q1", "Use figures that are in current prices"]
}

test "a limit that's too tight is loosened no more than it has to be" {
  expect labels(Query { ..first_query(), most_joins: 1 })[0] == "Allow 3 joins"
  expect labels(with_overlap(Query { ..first_query(), subject: :exports }, 12))[0]
    == "Accept an overlap of 2 quarters"
}

test "a frequency that covers the period is offered, and not a nearer one that doesn't" {
  expect labels(with_frequency(Query { ..first_query(), subject: :farming }, :monthly))
    == ["Use annual figures"]
}

test "what has to be brought back is named, even beside another change" {
  query = Query { ..first_query(), left_out: catalog.map(series => series.code) }
  expect labels(query) == ["Bring back CON-V78, CON-V00, CON-V08 and CON-V16"]
  expect labels(Query { ..query, subject: :retail })
    == ["Bring back RET-V88 and RET-V10, and use quarterly figures for 1996 Q1 – 2020 Q1"]
}

test "of two parts that are as long, it takes the one that brings fewer editions back" {
  // CON-C04 and CON-C14 together have the other fourteen years.
  query = Query {
    ..first_query(),
    basis: :current,
    span: Frequency.quarterly.years(1990, 2017),
    left_out: catalog.map(series => series.code),
  }

  expect labels(query) == ["Bring back CON-C80, and use quarterly figures for 1990 Q1 – 2003 Q4"]
}

test "if they bring as many back, it takes the later" {
  // CON-C80 has the first four years, and can't be joined to CON-C04.
  query = Query {
    ..first_query(),
    basis: :current,
    span: Frequency.quarterly.years(2000, 2007),
    left_out: catalog.map(series => series.code),
  }

  expect labels(query) == ["Bring back CON-C04, and use quarterly figures for 2004 Q1 – 2007 Q4"]
}

test "every dead end has a way on, and each one works" (
  subject: Subject,
  frequency: Frequency,
  basis: Basis?,
  years: (Year, Year),
  most_joins: Joins,
  leaves_all_out: Bool,
) {
  set_time_limit(120s)

  query = Query {
    ..with_frequency(first_query(), frequency),
    subject,
    basis,
    span: frequency.years(min(years.0, years.1), max(years.0, years.1)),
    most_joins,
    left_out: if leaves_all_out { catalog.map(series => series.code) } else { [] },
  }

  if not search(catalog, query).is_empty() { return }
  ways_on = remedies(catalog, query)
  expect not ways_on.is_empty() and not diagnose(catalog, query).summary.is_empty()
  expect ways_on.all(remedy => not search(catalog, remedy.query).is_empty())
}

test "no longer part of the period can be covered than the one to settle for" {
  set_time_limit(120s)

  var offers_seen = 0
  for subject in Subject.all {
    for frequency in [Frequency.quarterly, :annual] {
      for basis in Basis.all {
        span = frequency.years(1980, 2024)
        query = Query {
          ..with_frequency(first_query(), frequency),
          subject,
          basis,
          span,
          most_joins: 1,
        }

        if not search(catalog, query).is_empty() { continue }
        remedy = remedies(catalog, query).first_where(it => it.label.starts_with("Settle for"))
          else panic("some part can be covered")
        part = remedy.query.span
        expect remedy.query == Query { ..query, span: part }
        expect span.has(part.first) and span.has(part.last)
        for first in span.first..=span.last - part.length() {
          longer = Span { first, last: first + part.length() }
          expect search(catalog, Query { ..query, span: longer }).is_empty()
        }

        offers_seen += 1
      }
    }
  }

  expect offers_seen >= 10
}

test "a suggestion only brings back an edition that it names, and can't do without" {
  set_time_limit(120s)

  var brought_back = 0, with_new_period = 0
  for query in random_dead_ends(400) {
    ways_on = remedies(catalog, query)
    expect not ways_on.is_empty()
    for remedy in ways_on {
      for code in query.left_out.filter(it => not remedy.query.left_out.has(it)) {
        without = Query { ..remedy.query, left_out: remedy.query.left_out + [code] }
        expect remedy.label.contains(code) and search(catalog, without).is_empty()
        brought_back += 1
        if remedy.query.span != query.span { with_new_period += 1 }
      }
    }
  }

  expect brought_back >= 100 and with_new_period >= 10
}

// The searches within which a suggestion of more than one change looks, in order.
fn places_to_look(query: Query) -> List<Query> {
  var places = List<Query>()
  for left_out in [query.left_out, List<Text>()] {
    for span in [query.span, query.frequency.years(first_year, last_year)] {
      for frequency in Frequency.all.filter(it => it.per_year <= query.frequency.per_year) {
        places.push(with_frequency(Query { ..query, span, left_out }, frequency))
      }
    }
  }

  places
}

// Every chain for any stretch of the query's period that's this long.
fn chains_of_length(query: Query, length: Int) -> List<Chain> {
  editions = catalog.filter(series => series.subject == query.subject)
  var chains = List<Chain>()
  for first in query.span.first..=query.span.last - length + 1 {
    span = Span { first, last: first + length - 1 }
    chains.append(search(editions, Query { ..query, span }))
  }

  chains
}

test "where no single change is enough, the first place with any figures gives its longest part" {
  set_time_limit(5m)

  // Whether a suggestion was for other years, at another frequency, or brought something back.
  var kinds_seen = Set<(Bool, Bool, Bool)>()
  for query in random_dead_ends(2000) {
    [remedy] = remedies(catalog, query) else continue
    if not remedy.label.contains("figures for") { continue }
    place = places_to_look(query).first_where(it => not chains_of_length(it, 1).is_empty())
      else panic("every subject has some figures")
    part = remedy.query.span
    expect remedy.query == Query { ..place, span: part, left_out: remedy.query.left_out }
    expect place.span.has(part.first) and place.span.has(part.last)
    expect chains_of_length(place, part.length() + 1).is_empty()

    brought_back = query.left_out.size - remedy.query.left_out.size
    needs = chains_of_length(place, part.length())
      .map(chain => chain.codes().count(code => query.left_out.has(code)))
    expect needs.min() == brought_back

    is_elsewhere = place.span != query.span.convert(query.frequency, place.frequency)
    kinds_seen.add((is_elsewhere, place.frequency != query.frequency, brought_back > 0))
  }

  // The eighth kind would be a single change.
  expect kinds_seen.size == 7
}

test "a suggestion only accepts a shorter overlap if it says so" {
  set_time_limit(120s)

  var at_new_frequency = 0
  for query in random_dead_ends(400) {
    for remedy in remedies(catalog, query).filter(it => not it.label.contains("overlap")) {
      expect remedy.query.overlap == query.overlap
      expect overlap_in_months(remedy.query) >= overlap_in_months(query)
      if remedy.query.frequency != query.frequency { at_new_frequency += 1 }
    }
  }

  expect at_new_frequency >= 50
}

fn overlap_in_months(query: Query) -> Int { query.least_overlap() * 12 / query.frequency.per_year }
