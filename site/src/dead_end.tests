import test_tabs { css, open_tab }
import ./chain { Chain }
import ./diagnosis { Diagnosis }
import ./economy { first_year, last_year }
import ./model
import ./page_helpers { offered }
import ./periods { Frequency, Span }
import ./queries { first_query, with_frequency, with_overlap }
import ./random_cases { random_dead_ends }
import ./search { Joins, furthest, search }
import ./series { Basis, Subject }

type Year = Int where first_year <= it <= last_year

fn labels(query: Query) -> List<Text> { remedies(catalog, query).map(remedy => remedy.label) }

test "editions that only touch are named as the reason" {
  query = Query { ..first_query(), basis: :current }
  expect diagnose(catalog, query) == Diagnosis {
    summary: "The furthest that anything reaches back from the end of your period is 2004 Q1, "
      + "with CON-C04 → CON-C14.",
    reasons: [
      "CON-C80 goes further back, but it has no quarter in common with CON-C04, so there's nothing to rescale it by.",
      "CON-V00 goes further back, but it's inflation-adjusted, and CON-C04 is in current prices.",
      "CON-V01 goes further back, but it's inflation-adjusted, and CON-C04 is in current prices.",
    ],
  }

  expect labels(query)
    == ["Settle for 2004 Q1 – 2025 Q4", "Use figures that are inflation-adjusted"]
}

test "a missing month is named, and the longest part may be before it" {
  query = Query { ..first_query(), subject: :retail }
  expect diagnose(catalog, query).reasons
    .has("RET-V10 has no figure for Apr 2020, so 2020 Q2 counts as missing.")
  expect labels(query) == ["Settle for 1996 Q1 – 2020 Q1", "Use figures that are in current prices"]
}

test "a limit that's too tight is loosened no more than it has to be" {
  few_joins = Query { ..first_query(), most_joins: 1 }
  expect diagnose(catalog, few_joins).reasons
    .has("CON-V00 goes further back, but that takes another join.")
  expect labels(few_joins)[0] == "Allow 3 joins"

  exports = with_overlap(Query { ..first_query(), subject: :exports }, 12)
  expect diagnose(catalog, exports).reasons
    .has("EXP-V80 goes further back, but it has only 2 quarters in common with EXP-V05.")
  expect labels(exports)[0] == "Accept an overlap of 2 quarters"
}

test "a period from before the catalog's first figure says so" {
  query = Query {
    ..first_query(),
    subject: :retail,
    basis: :current,
    span: Frequency.quarterly.years(1975, 2025),
  }

  expect diagnose(catalog, query).reasons == ["No edition has a figure for 1984 Q4."]
}

test "quarters aren't split to make months" {
  query = with_frequency(Query { ..first_query(), subject: :farming }, :monthly)
  expect diagnose(catalog, query) == Diagnosis {
    summary: "No edition that fits your search has a figure for Dec 2025.",
    reasons: ["FAR-V14 is quarterly, and a quarter is never split into months."],
  }

  expect labels(query) == ["Use annual figures"]
}

test "what has to be brought back is named, even beside another change" {
  query = Query { ..first_query(), left_out: catalog.map(series => series.code) }
  expect labels(query) == ["Bring back CON-V78, CON-V00, CON-V08 and CON-V16"]
  expect labels(Query { ..query, subject: :retail })
    == ["Bring back RET-V88 and RET-V10, and use quarterly figures for 1996 Q1 – 2020 Q1"]
}

test "a dead end says where it stopped, and its advice leads somewhere" with test_tabs {
  tab = open_tab("/")
  tab.type("Price basis", "Current prices")
  expect tab.is_visible(
    "The furthest that anything reaches back from the end of your period is 2004 Q1, "
      + "with CON-C04 → CON-C14."
  )
  expect tab.count(css(".chart")) == 0
  tab.click("Settle for 2004 Q1 – 2025 Q4")
  expect offered(tab) == ["CON-C04 → CON-C14"] and tab.value("From year") == "2004"
  expect tab.is_focused(css("#results-title"))
}

test "of two parts that are as long, the later is the one to settle for" with test_tabs {
  tab = open_tab("/")
  tab.type("Price basis", "Current prices")
  tab.type("From year", "1990")
  tab.type("To year", "2017")
  expect tab.texts(css(".dead-end button"))
    == ["Settle for 2004 Q1 – 2017 Q4", "Use figures that are inflation-adjusted"]
}

test "each single change that's enough has a button, in a fixed order" with test_tabs {
  tab = open_tab("/")
  tab.type("From year", "2001")
  tab.type("Most joins", "2")
  tab.type("Least overlap", "12 quarters")
  tab.click("Use CON-V01")
  tab.click("Use CON-V09")
  expect tab.texts(css(".dead-end button")) == [
    "Bring back CON-V09",
    "Accept an overlap of 8 quarters",
    "Settle for 2008 Q1 – 2025 Q4",
    "Use annual figures",
  ]
  expect tab.texts(css(".dead-end li"))
    .has("CON-V09 goes further back, but it isn't an older edition than CON-V08.")
}

test "with nothing for the last period, it names the editions that have it" with test_tabs {
  tab = open_tab("/")
  tab.click("Use CON-V16")
  expect tab.texts(css(".dead-end h3"))
    == ["No edition that fits your search has a figure for 2025 Q4."]
  expect tab.texts(css(".dead-end li"))
    == ["CON-V16 has one, but you've left it out.", "CON-C14 has one, but it's in current prices."]
}

const retail = "/?subject=retail&basis=current"

test "a suggestion that takes two changes keeps to the wanted period" with test_tabs {
  months = "frequency=monthly&from=1980-01&to=2009-12"
  for period in ["from=1980-Q1&to=2009-Q4", months] {
    tab = open_tab("{retail}&{period}&without=RET-C85.RET-C15")
    expect tab.texts(css(".dead-end button"))
      == ["Bring back RET-C85, and use quarterly figures for 1985 Q1 – 2009 Q4"]
    tab.click(css(".dead-end button"))
    expect tab.texts(css(".ribbon li")) == ["RET-C85"] and not tab.is_checked("Use RET-C15")
  }

  expect open_tab("{retail}&{months}").texts(css(".dead-end button"))
    == ["Use quarterly figures for 1985 Q1 – 2009 Q4"]
}

test "other years are offered if the period can't be had, or to bring nothing back" with test_tabs {
  tab = open_tab("{retail}&from=1975-Q1&to=1980-Q4&without=RET-C85.RET-C15")
  expect tab.texts(css(".dead-end button"))
    == ["Bring back RET-C85 and RET-C15, and use quarterly figures for 1985 Q1 – 2025 Q4"]
  tab.visit("{retail}&from=1980-Q1&to=2009-Q4&without=RET-C85")
  expect tab.texts(css(".dead-end button")) == ["Use quarterly figures for 2020 Q3 – 2025 Q4"]
}

test "of two parts that are as long, it takes the one that brings fewer editions back" {
  // CON-C04 and CON-C14 together have the other fourteen years.
  query = Query {
    ..first_query(),
    basis: :current,
    span: Frequency.quarterly.years(1990, 2017),
    left_out: catalog.map(series => series.code),
  }

  expect labels(query) == ["Bring back CON-C80, and use quarterly figures for 1990 Q1 – 2003 Q4"]
}

test "every dead end has a way on, and each one works" (
  subject: Subject,
  frequency: Frequency,
  basis: Basis?,
  years: (Year, Year),
  most_joins: Joins,
  leaves_all_out: Bool,
) {
  set_time_limit(120s)

  query = Query {
    ..with_frequency(first_query(), frequency),
    subject,
    basis,
    span: frequency.years(min(years.0, years.1), max(years.0, years.1)),
    most_joins,
    left_out: if leaves_all_out { catalog.map(series => series.code) } else { [] },
  }

  if not search(catalog, query).is_empty() { return }
  ways_on = remedies(catalog, query)
  expect not ways_on.is_empty() and not diagnose(catalog, query).summary.is_empty()
  expect ways_on.all(remedy => not search(catalog, remedy.query).is_empty())
}

test "no longer part of the period can be covered than the one to settle for" {
  set_time_limit(120s)

  var offers_seen = 0
  for subject in Subject.all {
    for frequency in [Frequency.quarterly, :annual] {
      for basis in Basis.all {
        span = frequency.years(1980, 2024)
        query = Query {
          ..with_frequency(first_query(), frequency),
          subject,
          basis,
          span,
          most_joins: 1,
        }

        if not search(catalog, query).is_empty() { continue }
        remedy = remedies(catalog, query).first_where(it => it.label.starts_with("Settle for"))
          else panic("some part can be covered")
        part = remedy.query.span
        expect remedy.query == Query { ..query, span: part }
        expect span.has(part.first) and span.has(part.last)
        for first in span.first..=span.last - part.length() {
          longer = Span { first, last: first + part.length() }
          expect search(catalog, Query { ..query, span: longer }).is_empty()
        }

        offers_seen += 1
      }
    }
  }

  expect offers_seen >= 10
}

test "of the chains that get furthest with as many joins, the traced one would rank first" {
  set_time_limit(120s)

  var ties = 0
  for query in random_dead_ends(400) {
    traced = furthest(catalog, query) else continue
    rivals = model.offers(catalog, Query { ..query, span: traced.span, order: :joins })
    expect traced.codes() == rivals[0].codes
    expect furthest(catalog.reversed(), query)?.codes() == rivals[0].codes
    if rivals.count(rival => rival.joins.size == traced.joins()) > 1 { ties += 1 }
  }

  expect ties >= 3
}

test "a suggestion only brings back an edition that it names, and can't do without" {
  set_time_limit(120s)

  var brought_back = 0, with_new_period = 0
  for query in random_dead_ends(400) {
    ways_on = remedies(catalog, query)
    expect not ways_on.is_empty()
    for remedy in ways_on {
      for code in query.left_out.filter(it => not remedy.query.left_out.has(it)) {
        without = Query { ..remedy.query, left_out: remedy.query.left_out + [code] }
        expect remedy.label.contains(code) and search(catalog, without).is_empty()
        brought_back += 1
        if remedy.query.span != query.span { with_new_period += 1 }
      }
    }
  }

  expect brought_back >= 100 and with_new_period >= 10
}

// The searches within which a suggestion of more than one change looks, in order.
fn places_to_look(query: Query) -> List<Query> {
  var places = List<Query>()
  for left_out in [query.left_out, List<Text>()] {
    for span in [query.span, query.frequency.years(first_year, last_year)] {
      for frequency in Frequency.all.filter(it => it.per_year <= query.frequency.per_year) {
        places.push(with_frequency(Query { ..query, span, left_out }, frequency))
      }
    }
  }

  places
}

// Every chain for any stretch of the query's period that's this long.
fn chains_of_length(query: Query, length: Int) -> List<Chain> {
  editions = catalog.filter(series => series.subject == query.subject)
  var chains = List<Chain>()
  for first in query.span.first..=query.span.last - length + 1 {
    span = Span { first, last: first + length - 1 }
    chains.append(search(editions, Query { ..query, span }))
  }

  chains
}

test "where no single change is enough, the first place with any figures gives its longest part" {
  set_time_limit(5m)

  // Whether a suggestion was for other years, at another frequency, or brought something back.
  var kinds_seen = Set<(Bool, Bool, Bool)>()
  for query in random_dead_ends(2000) {
    [remedy] = remedies(catalog, query) else continue
    if not remedy.label.contains("figures for") { continue }
    place = places_to_look(query).first_where(it => not chains_of_length(it, 1).is_empty())
      else panic("every subject has some figures")
    part = remedy.query.span
    expect remedy.query == Query { ..place, span: part, left_out: remedy.query.left_out }
    expect place.span.has(part.first) and place.span.has(part.last)
    expect chains_of_length(place, part.length() + 1).is_empty()

    brought_back = query.left_out.size - remedy.query.left_out.size
    needs = chains_of_length(place, part.length())
      .map(chain => chain.codes().count(code => query.left_out.has(code)))
    expect needs.min() == brought_back

    is_elsewhere = place.span != query.span.convert(query.frequency, place.frequency)
    kinds_seen.add((is_elsewhere, place.frequency != query.frequency, brought_back > 0))
  }

  // The eighth kind would be a single change.
  expect kinds_seen.size == 7
}

test "a suggestion only accepts a shorter overlap if it says so" {
  set_time_limit(120s)

  var at_new_frequency = 0
  for query in random_dead_ends(400) {
    for remedy in remedies(catalog, query).filter(it => not it.label.contains("overlap")) {
      expect remedy.query.overlap == query.overlap
      expect overlap_in_months(remedy.query) >= overlap_in_months(query)
      if remedy.query.frequency != query.frequency { at_new_frequency += 1 }
    }
  }

  expect at_new_frequency >= 50
}

fn overlap_in_months(query: Query) -> Int { query.least_overlap() * 12 / query.frequency.per_year }
