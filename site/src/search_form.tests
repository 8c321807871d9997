import test_tabs { BrowserTab, css, open_tab }
import ./page_helpers { heading, status }
import ./periods { Span }

with test_tabs

// A few years, so that one end often passes the other.
type Year = Int where 2018 <= it <= 2021
type Part = Int where 0 <= it < 12
type Pick = year(Year) | part(Part)

test "the period depends on where an end is put, and not on what it passed on the way" (
  frequency: Frequency,
  ends: ((Year, Part), (Year, Part)),
  moves_first: Bool,
  picks: (Pick, Pick, Pick),
) {
  set_time_limit(5m)

  a = frequency.period(ends.0.0, part: ends.0.1 % frequency.per_year)
  b = frequency.period(ends.1.0, part: ends.1.1 % frequency.per_year)
  (first, last) = (min(a, b), max(a, b))
  (from, to) = (frequency.code(first), frequency.code(last))
  tab = open_tab("/?frequency={frequency.name}&from={from}&to={to}")
  field = if moves_first { "From" } else { "To" }
  var at = if moves_first { first } else { last }
  for pick in [picks.0, picks.1, picks.2] {
    match pick {
      :year(year) => {
        tab.type("{field} year", "{year}")
        at = frequency.period(year, part: frequency.part_of(at))
      }
      :part(number) => {
        if frequency == :annual { continue }
        part = number % frequency.per_year
        tab.type("{field} {frequency.noun}", frequency.part_name(part))
        at = frequency.period(frequency.year_of(at), part: part)
      }
    }

    expected = if moves_first {
      Span { first: at, last: max(at, last) }
    } else {
      Span { first: min(first, at), last: at }
    }

    expect heading(tab) == "Construction output, {frequency.span_label(expected)}"
  }
}

test "an end that was pushed stays there once something else has changed" {
  tab = open_tab("/?frequency=annual")
  tab.type("To year", "1990")
  tab.type("First year", "1980")
  tab.type("First year", "1990")
  tab.type("To year", "2020")
  expect heading(tab) == "Construction output, 1990 – 2020"

  // Back is a change too.
  tab.click("Thirty years of building")
  tab.type("To year", "2010")
  tab.back()
  tab.back()
  tab.type("To year", "2015")
  expect heading(tab) == "Construction output, 1990 – 2015"
}

test "an end that was pushed comes back" {
  tab = open_tab("/?frequency=monthly&from=2018-02&to=2019-01")
  tab.type("To year", "2018")
  expect heading(tab) == "Construction output, Jan 2018"
  tab.type("To year", "2019")
  expect heading(tab) == "Construction output, Feb 2018 – Jan 2019"
}

// What the "Least overlap" list shows.
fn overlap(tab: BrowserTab) -> Text {
  tab.texts(css(".pair label:last-child option[value='{tab.value("Least overlap")}']"))[0]
}

test "a look at another frequency doesn't shorten the least overlap" {
  tab = open_tab("/")
  tab.type("Least overlap", "8 quarters")
  tab.click("Annual")
  expect overlap(tab) == "2 years"
  tab.reload()
  tab.click("Monthly")
  expect overlap(tab) == "24 months"
  tab.click("Quarterly")
  expect overlap(tab) == "8 quarters"

  tab.click("Annual")
  tab.type("Least overlap", "5 years")
  expect status(tab) == "Nothing covers all 30 years."
  tab.click("Quarterly")
  expect overlap(tab) == "12 quarters"
  tab.click("Annual")
  expect overlap(tab) == "5 years" and status(tab) == "Nothing covers all 30 years."
}

test "picking the overlap that the list already shows changes nothing" {
  tab = open_tab("/")
  tab.type("Least overlap", "8 quarters")
  tab.click("Annual")
  tab.type("Least overlap", "2 years")
  tab.click("Quarterly")
  expect overlap(tab) == "8 quarters"
}

test "whatever frequencies have been looked at, the overlap that's shown follows from the pick" {
  set_time_limit(5m)

  // Each choice on the form, and what it is in months, quarters and years.
  picks: List<(Frequency, Text, List<Text>)> = [
    (:monthly, "3 months", ["3", "2", "2"]),
    (:monthly, "6 months", ["6", "2", "2"]),
    (:monthly, "12 months", ["12", "4", "2"]),
    (:monthly, "24 months", ["24", "8", "2"]),
    (:monthly, "36 months", ["36", "12", "3"]),
    (:quarterly, "2 quarters", ["6", "2", "2"]),
    (:quarterly, "4 quarters", ["12", "4", "2"]),
    (:quarterly, "8 quarters", ["24", "8", "2"]),
    (:quarterly, "12 quarters", ["36", "12", "3"]),
    (:annual, "2 years", ["12", "4", "2"]),
    (:annual, "3 years", ["36", "12", "3"]),
    (:annual, "4 years", ["36", "12", "4"]),
    (:annual, "5 years", ["36", "12", "5"]),
  ]

  // This goes from each frequency to each other.
  tour: List<Frequency> = [:annual, :quarterly, :monthly, :annual, :monthly, :quarterly, :annual]
  tab = open_tab("/?from=2024-Q1")
  for (own, pick, counts) in picks {
    // A list that already shows the pick would report no change.
    tab.click(own.title)
    tab.type("Least overlap", own.count_label(overlap_choices(own)[0]))
    tab.type("Least overlap", own.count_label(overlap_choices(own)[1]))
    tab.type("Least overlap", pick)

    for frequency in tour {
      tab.click(frequency.title)
      expect (pick, tab.value("Least overlap")) == (pick, counts[Int(frequency)])
    }
  }
}
