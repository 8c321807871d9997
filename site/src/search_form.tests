import test_tabs { BrowserTab, css, open_tab }
import ./page_helpers { heading, offered, status }
import ./periods { Span }

with test_tabs

// A few years, so that one end often passes the other.
type Year = Int where 2018 <= it <= 2021
type Part = Int where 0 <= it < 12
type Pick = year(Year) | part(Part)

test "each control narrows or widens the search" {
  tab = open_tab("/")
  tab.type("Most joins", "2")
  expect status(tab) == "Nothing covers all 120 quarters."
  tab.type("From year", "2016")
  expect offered(tab) == ["CON-V16"]
  tab.type("Price basis", "Either, but never mixed")
  expect offered(tab) == ["CON-V16", "CON-C14"]
  expect tab.texts(css(".finalist .basis")) == ["Inflation-adjusted", "Current prices"]
  expect status(tab) == "2 single series cover all 40 quarters."
  tab.type("Subject", "Exports of goods")
  tab.type("Price basis", "Inflation-adjusted")
  tab.type("From year", "1990")
  expect offered(tab).is_empty()
  tab.type("Least overlap", "2 quarters")
  expect offered(tab) == ["EXP-V80 → EXP-V05"]
}

test "another frequency keeps the period, in whole units" {
  tab = open_tab("/")
  tab.type("From quarter", "Q3")
  tab.type("To quarter", "Q2")
  tab.click("Monthly")
  expect heading(tab) == "Construction output, Jul 1996 – Jun 2025"
  expect tab.value("Least overlap") == "12"
  tab.click("Annual")
  expect heading(tab) == "Construction output, 1996 – 2025"
  expect offered(tab)[0] == "CON-V12 → CON-V16"
}

test "another frequency keeps the overlap that was insisted on" {
  tab = open_tab("/?frequency=monthly&overlap=36")
  tab.click("Use quarterly figures")

  // The best chain of all has only 11 quarters at its second seam.
  expect offered(tab) == ["CON-V78 → CON-V00 → CON-V09 → CON-V16"]
  expect tab.value("Least overlap") == "12"
  tab.click("Annual")
  expect tab.value("Least overlap") == "3"
}

test "an end that passes the other takes it along" {
  tab = open_tab("/")
  tab.type("To year", "1990")
  expect heading(tab) == "Construction output, 1990 Q4"
  expect status(tab) == "1 single series covers that quarter."
  tab.type("From year", "2020")
  expect heading(tab) == "Construction output, 2020 Q4"
}

test "typing a year leaves the other end where it was" {
  tab = open_tab("/?from=2005-Q1")
  tab.focus("To year")

  // A select takes each digit as it comes, so the first one picks 2000.
  for digit in ["2", "0", "2", "0"] { tab.press(digit) }
  expect heading(tab) == "Construction output, 2005 Q1 – 2020 Q4"
  tab.back()
  expect heading(tab) == "Construction output, 2005 Q1 – 2025 Q4"
}

test "the slider and the fields follow each other" {
  tab = open_tab("/")
  tab.type("To quarter", "Q2")
  tab.type("First year", "2004")
  expect heading(tab) == "Construction output, 2004 Q1 – 2025 Q2"
  tab.type("To year", "2012")
  expect tab.value("Last year") == "2012" and tab.value("From year") == "2004"
}

test "a drag of the slider is followed as it goes, and is one step for Back" {
  tab = open_tab("/")
  slider = css("[aria-label=Years]")
  track = tab.bounding_box(slider)
  tab.point_at(slider, track.width - 8.0, track.height / 2.0)
  tab.pointer_down()
  var seen = Set<Text>()
  for step in 1..=8 {
    tab.point_at(slider, track.width - 8.0 - 10.0 * F64(step), track.height / 2.0)
    expect heading(tab) == "Construction output, 1996 Q1 – {tab.value("Last year")} Q4"
    seen.add(heading(tab))
  }

  tab.pointer_up()
  expect seen.size == 8
  tab.back()
  expect heading(tab) == "Construction output, 1996 Q1 – 2025 Q4"
    and tab.value("Last year") == "2025"
}

test "the period depends on where an end is put, and not on what it passed on the way" (
  frequency: Frequency,
  ends: ((Year, Part), (Year, Part)),
  moves_first: Bool,
  picks: (Pick, Pick, Pick),
) {
  set_time_limit(5m)

  a = frequency.period(ends.0.0, part: ends.0.1 % frequency.per_year)
  b = frequency.period(ends.1.0, part: ends.1.1 % frequency.per_year)
  (first, last) = (min(a, b), max(a, b))
  (from, to) = (frequency.code(first), frequency.code(last))
  tab = open_tab("/?frequency={frequency.name}&from={from}&to={to}")
  field = if moves_first { "From" } else { "To" }
  var at = if moves_first { first } else { last }
  for pick in [picks.0, picks.1, picks.2] {
    match pick {
      :year(year) => {
        tab.type("{field} year", "{year}")
        at = frequency.period(year, part: frequency.part_of(at))
      }
      :part(number) => {
        if frequency == :annual { continue }
        part = number % frequency.per_year
        tab.type("{field} {frequency.noun}", frequency.part_name(part))
        at = frequency.period(frequency.year_of(at), part: part)
      }
    }

    expected = if moves_first {
      Span { first: at, last: max(at, last) }
    } else {
      Span { first: min(first, at), last: at }
    }

    expect heading(tab) == "Construction output, {frequency.span_label(expected)}"
  }
}

test "an end that was pushed stays there once something else has changed" {
  tab = open_tab("/?frequency=annual")
  tab.type("To year", "1990")
  tab.type("First year", "1980")
  tab.type("First year", "1990")
  tab.type("To year", "2020")
  expect heading(tab) == "Construction output, 1990 – 2020"

  // Back is a change too.
  tab.click("Thirty years of building")
  tab.type("To year", "2010")
  tab.back()
  tab.back()
  tab.type("To year", "2015")
  expect heading(tab) == "Construction output, 1990 – 2015"
}

test "an end that was pushed comes back" {
  tab = open_tab("/?frequency=monthly&from=2018-02&to=2019-01")
  tab.type("To year", "2018")
  expect heading(tab) == "Construction output, Jan 2018"
  tab.type("To year", "2019")
  expect heading(tab) == "Construction output, Feb 2018 – Jan 2019"
}

// What the "Least overlap" list shows.
fn overlap(tab: BrowserTab) -> Text {
  tab.texts(css(".pair label:last-child option[value='{tab.value("Least overlap")}']"))[0]
}

test "a look at another frequency doesn't shorten the least overlap" {
  tab = open_tab("/")
  tab.type("Least overlap", "8 quarters")
  tab.click("Annual")
  expect overlap(tab) == "2 years"
  tab.reload()
  tab.click("Monthly")
  expect overlap(tab) == "24 months"
  tab.click("Quarterly")
  expect overlap(tab) == "8 quarters"

  tab.click("Annual")
  tab.type("Least overlap", "5 years")
  expect status(tab) == "Nothing covers all 30 years."
  tab.click("Quarterly")
  expect overlap(tab) == "12 quarters"
  tab.click("Annual")
  expect overlap(tab) == "5 years" and status(tab) == "Nothing covers all 30 years."
}

test "picking the overlap that the list already shows changes nothing" {
  tab = open_tab("/")
  tab.type("Least overlap", "8 quarters")
  tab.click("Annual")
  tab.type("Least overlap", "2 years")
  tab.click("Quarterly")
  expect overlap(tab) == "8 quarters"
}

test "whatever frequencies have been looked at, the overlap that's shown follows from the pick" {
  set_time_limit(5m)

  // Each choice on the form, and what it is in months, quarters and years.
  picks: List<(Frequency, Text, List<Text>)> = [
    (:monthly, "3 months", ["3", "2", "2"]),
    (:monthly, "6 months", ["6", "2", "2"]),
    (:monthly, "12 months", ["12", "4", "2"]),
    (:monthly, "24 months", ["24", "8", "2"]),
    (:monthly, "36 months", ["36", "12", "3"]),
    (:quarterly, "2 quarters", ["6", "2", "2"]),
    (:quarterly, "4 quarters", ["12", "4", "2"]),
    (:quarterly, "8 quarters", ["24", "8", "2"]),
    (:quarterly, "12 quarters", ["36", "12", "3"]),
    (:annual, "2 years", ["12", "4", "2"]),
    (:annual, "3 years", ["36", "12", "3"]),
    (:annual, "4 years", ["36", "12", "4"]),
    (:annual, "5 years", ["36", "12", "5"]),
  ]

  // This goes from each frequency to each other.
  tour: List<Frequency> = [:annual, :quarterly, :monthly, :annual, :monthly, :quarterly, :annual]
  tab = open_tab("/?from=2024-Q1")
  for (own, pick, counts) in picks {
    // A list that already shows the pick would report no change.
    tab.click(own.title)
    tab.type("Least overlap", own.count_label(overlap_choices(own)[0]))
    tab.type("Least overlap", own.count_label(overlap_choices(own)[1]))
    tab.type("Least overlap", pick)

    for frequency in tour {
      tab.click(frequency.title)
      expect (pick, tab.value("Least overlap")) == (pick, counts[Int(frequency)])
    }
  }
}
