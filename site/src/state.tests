import test_tabs { BrowserTab, css, open_tab, wait }
import ./linking { Linking }
import ./page_helpers { heading, offered, open_finalist }
import ./series { Subject }

with test_tabs

test "the search and the chosen finalist outlast a reload, and Back undoes a change" {
  tab = open_tab("/")
  tab.type("From year", "1980")
  third = offered(tab)[2]
  open_finalist(tab, "3")
  tab.reload()
  expect heading(tab) == "Construction output, 1980 Q1 – 2025 Q4"
  expect tab.texts(css(".finalist[aria-pressed=true] .codes")) == [third]
  tab.back()
  tab.back()
  expect tab.value("From year") == "1996" and tab.value("First year") == "1996"
}

test "an address that makes no sense still gives a search" {
  tab = open_tab("/?subject=cheese&from=3000-Q1&to=1066-Q9&joins=99&overlap=0&chain=X&without=..")
  expect heading(tab) == "Construction output, 2025 Q4"
  expect tab.value("Most joins") == "3" and tab.value("Least overlap") == "4"
}

test "pressing what's already pressed adds no step for Back" {
  tab = open_tab("/")
  tab.click("Annual")
  tab.click("Annual")
  tab.click("Fewest joins")
  tab.back()
  expect heading(tab) == "Construction output, 1996 Q1 – 2025 Q4"
}

// The tests from here on go through the page's controls, and check that none brings an edition back
// without naming it, or loses the method or a move.

// Editions of three subjects and both price bases.
const distrusted = "CON-V08.CON-V01.CON-C04.MAN-V86.RET-V88"

// These moves are partway through a year, so they'd show if a step rounded them to its frequency.
const relinked = "&link=year&moves=CON-V78_CON-V00_2002-08.MAN-V93_MAN-V09_2009-Q3"

// Finalists, a dead end that an edition would mend, one that takes more, and nothing of its own
// out.
const starts: List<Text> = [
  "/?joins=4&without={distrusted}{relinked}",
  "/?without=CON-V78.{distrusted}{relinked}",
  "/?subject=retail&from=1975-Q1&to=1980-Q4&without=RET-V10.{distrusted}{relinked}",
  "/?subject=farming&basis=either&without={distrusted}{relinked}",
]

fn parameter(tab: BrowserTab, name: Str) -> Text {
  (_, rest) = tab.address().cut_text("{name}=")
  (rest else "").cut('&').0
}

fn left_out(tab: BrowserTab) -> List<Text> { read_codes(parameter(tab, "without")) }

fn linking_of(tab: BrowserTab) -> Linking { read_linking(name => parameter(tab, name)) }

// Takes a step from `start`, which may only tick or untick editions that are in `words`.
fn check_step(tab: BrowserTab, start: Str, words: Str, step: fn()) {
  tab.visit(start)
  (before, asked) = (left_out(tab), linking_of(tab))
  step()
  kept = if words == "Put the seams back" { asked.moves[1..] } else { asked.moves[..] }
  expect asked.moves.size == 2
  expect (words, linking_of(tab)) == (words, Linking { method: :year, moves: kept })
  after = left_out(tab)
  changed = (before + after).filter(code => before.has(code) != after.has(code))
  expect (words, changed.filter(code => not words.contains(code))) == (words, [])
}

test "no button changes an edition that it doesn't name" {
  set_time_limit(5m)

  start = starts[each(0..starts.size)]
  tab = open_tab(start)
  var pressed = 0

  // The reminder's button has the names beside it.
  line = tab.texts(css(".reminder"))

  // The chart and the table each have a button called "Linked".
  for buttons in ["button:enabled:not(th *)", "th button"] {
    tab.visit(start)
    for label in tab.texts(css(buttons)).filter(text => not text.is_empty()) {
      words = line.first_where(text => text.ends_with(label)) else label
      check_step(tab, start, words, () => tab.click(css(buttons, text: label)))
      pressed += 1
    }
  }

  expect pressed >= 10
}

test "no field changes an edition that it doesn't name" {
  set_time_limit(5m)

  start = starts[each(0..starts.size)]
  tab = open_tab(start)
  entries: List<(Text, Text)> = [
    ("Price basis", "Current prices"),
    ("From year", "2001"),
    ("To year", "1990"),
    ("First year", "1978"),
    ("Last year", "2020"),
    ("Most joins", "1"),
    ("Least overlap", "12"),
  ]
  for (field, value) in entries + Subject.all.map(subject => ("Subject", subject.title)) {
    check_step(tab, start, field, () => tab.type(field, value))
  }

  tab.visit(start)
  for code in tab.texts(css(".edition label b")) {
    check_step(tab, start, code, () => tab.click("Use {code}"))
  }
}

test "no pick from the catalog changes another edition" {
  set_time_limit(5m)

  tab = open_tab(starts[0])
  for series in catalog {
    check_step(tab, starts[0], series.code, () => {
      tab.click("Browse the catalog")
      tab.type(css("dialog input[type=search]"), series.code)
      wait(1s)
      tab.click("Plot {series.code}")
    })

    expect tab.texts(css(".ribbon li")) == [series.code]
  }
}

test "a suggestion or a catalog pick at another frequency keeps a move" {
  tab = open_tab("/?frequency=monthly&link=period&moves=CON-V78_CON-V00_2002-08")
  tab.click("Use quarterly figures")
  expect tab.texts(css(".flag"))[0] == "A 2002 Q3" and tab.value("Link by") == "period"
  tab.click("Browse the catalog")
  tab.click("Plot CON-V12")
  tab.click("Thirty years of building")
  expect tab.texts(css(".flag"))[0] == "A 2002 Q3" and tab.value("Link by") == "period"
}
