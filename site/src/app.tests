import test_tabs { BrowserTab, css, open_tab }
import ./page_helpers { heading, offered, open_finalist, status }

with test_tabs

test "the page opens on thirty years of construction" {
  tab = open_tab("/")
  expect heading(tab) == "Construction output, 1996 Q1 – 2025 Q4"
  expect status(tab) == "4 chains cover all 120 quarters."
  expect offered(tab) == [
    "CON-V78 → CON-V00 → CON-V08 → CON-V16",
    "CON-V78 → CON-V00 → CON-V09 → CON-V16",
    "CON-V78 → CON-V01 → CON-V08 → CON-V16",
    "CON-V78 → CON-V01 → CON-V09 → CON-V16",
  ]
  expect tab.texts(css(".finalist .badge"))
    == ["Close 0.66%", "Fair 1.45%", "Poor 2.51%", "Poor 3.03%"]
}

test "each control narrows or widens the search" {
  tab = open_tab("/")
  tab.type("Most joins", "2")
  expect status(tab) == "Nothing covers all 120 quarters."
  tab.type("From year", "2016")
  expect offered(tab) == ["CON-V16"]
  tab.type("Price basis", "Either, but never mixed")
  expect offered(tab) == ["CON-V16", "CON-C14"]
  expect tab.texts(css(".finalist .basis")) == ["Inflation-adjusted", "Current prices"]
  expect status(tab) == "2 single series cover all 40 quarters."
  tab.type("Subject", "Exports of goods")
  tab.type("Price basis", "Inflation-adjusted")
  tab.type("From year", "1990")
  expect offered(tab).is_empty()
  tab.type("Least overlap", "2 quarters")
  expect offered(tab) == ["EXP-V80 → EXP-V05"]
}

test "another frequency keeps the period, in whole units" {
  tab = open_tab("/")
  tab.type("From quarter", "Q3")
  tab.type("To quarter", "Q2")
  tab.click("Monthly")
  expect heading(tab) == "Construction output, Jul 1996 – Jun 2025"
  expect tab.value("Least overlap") == "12"
  tab.click("Annual")
  expect heading(tab) == "Construction output, 1996 – 2025"
  expect offered(tab)[0] == "CON-V12 → CON-V16"
}

test "another frequency keeps the overlap that was insisted on" {
  tab = open_tab("/?frequency=monthly&overlap=36")
  tab.click("Use quarterly figures")

  // The best chain of all has only 11 quarters at its second seam.
  expect offered(tab) == ["CON-V78 → CON-V00 → CON-V09 → CON-V16"]
  expect tab.value("Least overlap") == "12"
  tab.click("Annual")
  expect tab.value("Least overlap") == "3"
}

test "an end that passes the other takes it along" {
  tab = open_tab("/")
  tab.type("To year", "1990")
  expect heading(tab) == "Construction output, 1990 Q4"
  expect status(tab) == "1 single series covers that quarter."
  tab.type("From year", "2020")
  expect heading(tab) == "Construction output, 2020 Q4"
}

test "typing a year leaves the other end where it was" {
  tab = open_tab("/?from=2005-Q1")
  tab.focus("To year")

  // A select takes each digit as it comes, so the first one picks 2000.
  for digit in ["2", "0", "2", "0"] { tab.press(digit) }
  expect heading(tab) == "Construction output, 2005 Q1 – 2020 Q4"
  tab.back()
  expect heading(tab) == "Construction output, 2005 Q1 – 2025 Q4"
}

test "the slider and the fields follow each other" {
  tab = open_tab("/")
  tab.type("To quarter", "Q2")
  tab.type("First year", "2004")
  expect heading(tab) == "Construction output, 2004 Q1 – 2025 Q2"
  tab.type("To year", "2012")
  expect tab.value("Last year") == "2012" and tab.value("From year") == "2004"
}

test "a short chain that agrees badly can be ranked below a longer one" {
  tab = open_tab("/?subject=manufacturing&from=1985-Q1")
  expect offered(tab)[0] == "MAN-V86 → MAN-V09"
  tab.click("Best agreement")
  expect offered(tab)[0] == "MAN-V75 → MAN-V93 → MAN-V09"
}

test "of two chains with the same worst seam, the one with the better second-worst comes first" {
  tab = open_tab("/?frequency=annual&from=1975&to=2009")
  tab.click("Show all 9")
  expect offered(tab) == [
    "CON-V12",
    "CON-V78 → CON-V01",
    "CON-V78 → CON-V00 → CON-V08",
    "CON-V78 → CON-V00 → CON-V09",
    "CON-V78 → CON-V01 → CON-V08",
    "CON-V78 → CON-V01 → CON-V09",
    "CON-V78 → CON-V00 → CON-V01",
    "CON-V78 → CON-V00 → CON-V01 → CON-V08",
    "CON-V78 → CON-V00 → CON-V01 → CON-V09",
  ]
  open_finalist(tab, "8")
  expect seam_badges(tab) == ["Close 0.43%", "Close 0.85%", "Poor 2.88%"]
  open_finalist(tab, "9")
  expect seam_badges(tab) == ["Close 0.43%", "Poor 2.78%", "Poor 2.88%"]
}

// The badges of the open finalist's seams, in alphabetical order.
fn seam_badges(tab: BrowserTab) -> List<Text> { tab.texts(css(".seam-card .badge")).sorted() }

test "the second-worst seam breaks a tie in either order, and outranks nothing else" {
  tied: List<Text> = ["CON-V00 → CON-V01 → CON-V08", "CON-V00 → CON-V01 → CON-V09"]
  tab = open_tab("/?from=2000-Q1&to=2018-Q4")
  tab.click("Show all 12")
  expect offered(tab)[6..8] == tied
  open_finalist(tab, "7")
  expect seam_badges(tab) == ["Poor 2.51%", "Poor 3.64%"]
  open_finalist(tab, "8")
  expect seam_badges(tab) == ["Poor 3.03%", "Poor 3.64%"]
  tab.click("Best agreement")
  expect offered(tab)[8..10] == tied
  expect offered(tab)[..2] == ["CON-V00 → CON-V08", "CON-V00 → CON-V08 → CON-V16"]
  open_finalist(tab, "1")
  expect seam_badges(tab) == ["Close 0.66%"]
  open_finalist(tab, "2")
  expect seam_badges(tab) == ["Close 0.34%", "Close 0.66%"]
}

test "single series that came out in the same year are in the order of their codes" {
  tab = open_tab("/?subject=farming&frequency=annual&from=1980&to=1995&basis=either")
  expect offered(tab) == ["FAR-C75", "FAR-V75"]
}

test "the search and the chosen finalist outlast a reload, and Back undoes a change" {
  tab = open_tab("/")
  tab.type("From year", "1980")
  third = offered(tab)[2]
  open_finalist(tab, "3")
  tab.reload()
  expect heading(tab) == "Construction output, 1980 Q1 – 2025 Q4"
  expect tab.texts(css(".finalist[aria-pressed=true] .codes")) == [third]
  tab.back()
  tab.back()
  expect tab.value("From year") == "1996" and tab.value("First year") == "1996"
}

test "an address that makes no sense still gives a search" {
  tab = open_tab("/?subject=cheese&from=3000-Q1&to=1066-Q9&joins=99&overlap=0&chain=X&without=..")
  expect heading(tab) == "Construction output, 2025 Q4"
  expect tab.value("Most joins") == "3" and tab.value("Least overlap") == "4"
}

test "a dead end says where it stopped, and its advice leads somewhere" {
  tab = open_tab("/")
  tab.type("Price basis", "Current prices")
  expect tab.is_visible(
    "The furthest that anything reaches back from the end of your period is 2004 Q1, "
      + "with CON-C04 → CON-C14."
  )
  expect tab.count(css(".chart")) == 0
  tab.click("Settle for 2004 Q1 – 2025 Q4")
  expect offered(tab) == ["CON-C04 → CON-C14"] and tab.value("From year") == "2004"
  expect tab.is_focused(css("#results-title"))
}

test "a long list is cut to the best four, and the one that's open" {
  tab = open_tab("/?joins=4")
  expect tab.texts(css(".rank")) == ["1", "2", "3", "4"]
  tab.click("Show all 6")
  open_finalist(tab, "6")
  tab.click("Show only the best 4")
  expect tab.texts(css(".rank")) == ["1", "2", "3", "4", "6"]
}

test "the page fits a phone, with results or without" {
  long_advice = "/?subject=retail&without=RET-V88.RET-V10.RET-C85"
  moved = "/?frequency=monthly&from=2000-01&link=year&moves=CON-V00_CON-V09_2003-01"
  for address in ["/", "/?joins=0", "/?frequency=monthly&from=2015-12", long_advice, moved] {
    tab = open_tab(address)
    tab.resize(360, 740)
    expect not tab.overflows_horizontally(css("html"))
  }
}

test "nothing that's pressed or typed at random makes the page panic" {
  set_time_limit(120s)

  open_tab("/").run_random_steps(150)
}

test "pressing what's already pressed adds no step for Back" {
  tab = open_tab("/")
  tab.click("Annual")
  tab.click("Annual")
  tab.click("Fewest joins")
  tab.back()
  expect heading(tab) == "Construction output, 1996 Q1 – 2025 Q4"
}

test "a drag of the slider is followed as it goes, and is one step for Back" {
  tab = open_tab("/")
  slider = css("[aria-label=Years]")
  track = tab.bounding_box(slider)
  tab.point_at(slider, track.width - 8.0, track.height / 2.0)
  tab.pointer_down()
  var seen = Set<Text>()
  for step in 1..=8 {
    tab.point_at(slider, track.width - 8.0 - 10.0 * F64(step), track.height / 2.0)
    expect heading(tab) == "Construction output, 1996 Q1 – {tab.value("Last year")} Q4"
    seen.add(heading(tab))
  }

  tab.pointer_up()
  expect seen.size == 8
  tab.back()
  expect heading(tab) == "Construction output, 1996 Q1 – 2025 Q4"
    and tab.value("Last year") == "2025"
}
