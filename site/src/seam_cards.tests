// The expected figures were worked out from the catalog's raw ones, apart from this code.
import test_tabs { BrowserTab, css, open_tab }
import ./page_helpers { download, labeled, offered, open_finalist }

with test_tabs

// What one part of a seam's card says, counting the cards from 1.
fn card(tab: BrowserTab, number: Int, part: Str) -> List<Text> {
  tab.texts(css(".seam-card:nth-child({number}) {part}"))
}

// What a card gives for each of these labels.
fn facts(tab: BrowserTab, number: Int, labels: [Text]) -> List<Text> {
  labeled(tab, ".seam-card:nth-child({number})", labels)
}

const factor_facts: List<Text> = ["Link factor", "Linked by", "Rests on"]

// Where the seams are. Each card's list has to show the same period as its heading.
fn places(tab: BrowserTab) -> List<Text> {
  headings = tab.texts(css(".seam-card h3"))
  for index, heading in headings {
    value = tab.value(css(".seam-card:nth-child({index + 1}) select"))
    expect card(tab, index + 1, "option[value='{value}']") == [heading]
  }

  headings
}

// The first and last periods that a card lists, and how many there are.
fn choices(tab: BrowserTab, number: Int) -> (Text, Text, Int) {
  listed = card(tab, number, "option")
  (listed[0], listed[listed.size - 1], listed.size)
}

fn note(tab: BrowserTab, piece: Int) -> Text { tab.texts(css(".source-note p"))[piece] }

test "each seam shows its overlap, its factor and its mismatch" {
  tab = open_tab("/")
  expect tab.texts(css(".seam-card h3")) == ["2000 Q1", "2008 Q1", "2016 Q1"]
  expect tab.texts(css(".seam-card .badge")) == ["Close 0.59%", "Close 0.66%", "Close 0.34%"]
  expect tab.texts(css(".seam-card .linking dd"))
    == ["12 quarters", "× 1.6495", "11 quarters", "× 1.3534", "12 quarters", "× 1.2546"]
  expect tab.texts(css(".seam-card .older b")) == ["CON-V78", "CON-V00", "CON-V08"]
  expect tab.texts(css(".seam-card .change"))[0] == "CON-V00: Adds repair and maintenance."
  expect tab.texts(css(".gap-note"))
    == ["CON-V00 has no figure for Aug 2009, so 2009 Q3 counts as missing."]
}

test "an overlap is drawn after rescaling" {
  tab = open_tab("/")

  // On a scale from 6,600 to 7,150, the older starts at 4,026 × 1.6495, and the newer at 6,668.
  older = tab.attribute(css(".seam-card:first-child path.older"), "d") else ""
  newer = tab.attribute(css(".seam-card:first-child path.newer"), "d") else ""
  expect older.starts_with("M4.17,92.58") and newer.starts_with("M4.17,87.64")
}

test "a single series has no seams" {
  tab = open_tab("/")
  expect tab.is_visible("The seams")
  tab.type("From year", "2016")
  expect not tab.is_visible("The seams") and tab.count(css(".flag")) == 0
}

test "a close seam can make up a step, which a nearer base takes out" {
  tab = open_tab("/?subject=exports&basis=current&from=1980-Q1&chain=EXP-C75.EXP-C95")
  expect tab.value("Link by") == "overlap"
  expect card(tab, 1, ".step-parts dt") == ["Linked change", "EXP-C75's own", "Step"]
  for (method, base, ratio, linked, size, first, change) in [
    ("Whole overlap", "1995 Q1 – 2025 Q4", "× 1.0741", "+1.0%", "−2.5", "2958.02", "1.03"),
    ("One year", "1995 Q1 – 1995 Q4", "× 1.0500", "+3.3%", "−0.1", "2891.82", "3.35"),
    ("One period", "1995 Q1", "× 1.0486", "+3.5%", "0.0", "2887.85", "3.49"),
  ] {
    tab.type("Link by", method)
    expect card(tab, 1, "h3") == ["1995 Q1"] and card(tab, 1, ".badge") == ["Close 0.97%"]
    expect card(tab, 1, "dd")
      == ["124 quarters", ratio, method, base, linked, "+3.5%", "{size} points"]
    expect tab.texts(css(".finalist .step")).join("")
      == if method == "Whole overlap" { "Largest step −2.5 points" } else { "" }
    expect note(tab, 1).ends_with(
      "{method.lower_ascii()}, with a factor that rests on {base}, and rescaled {ratio} in all. "
        + "In 1995 Q1 the linked series changes by {linked} and EXP-C75 by +3.5%, "
        + "so the step is {size} points."
    )
    saved = download(tab)
    (opening, at_seam) = (saved.row("1980-Q1"), saved.row("1995-Q1"))
    expect opening.linked == first and opening.change == "" and opening.seam == ""
    expect at_seam.change == change and at_seam.seam == "A"
    expect saved.rows.count(row => row.seam != "") == 1
  }
}

test "the method changes each finalist's step, and not its place or its badge" {
  tab = open_tab("/")
  (codes, badges) = (offered(tab), tab.texts(css(".finalist .badge")))
  cases: List<(Text, List<Text>, Text)> = [
    ("Whole overlap", ["−2.3", "−4.3", "−2.5"], "9651.10"),
    ("One year", ["−2.0", "−3.0", "+3.7"], "9672.37"),
    ("One period", [], "9654.93"),
  ]
  for (method, steps, first) in cases {
    tab.type("Link by", method)
    expect offered(tab) == codes
    expect tab.texts(css(".finalist .badge")) == badges
    expect tab.count(css(".finalists li:first-child .step")) == 0
    expect tab.texts(css(".finalist .step")) == steps.map(size => "Largest step {size} points")
    expect download(tab).row("1996-Q1").linked == first
  }

  tab.reload()
  expect tab.value("Link by") == "period"
  tab.back()
  expect tab.value("Link by") == "year"
}

test "with no unbroken year, the card and the note say that the whole overlap was used" {
  fallback = "The two editions share no unbroken year, so the whole overlap was used."
  tab = open_tab("/?subject=exports&overlap=2")
  expect not tab.is_visible(fallback)
  tab.type("Link by", "One year")
  expect tab.is_visible(fallback) and note(tab, 1).contains(fallback)
  expect facts(tab, 1, ["Overlap"]) == ["2 quarters"]
  expect facts(tab, 1, factor_facts) == ["× 1.8010", "Whole overlap", "2005 Q3 – 2005 Q4"]
  expect facts(tab, 1, ["Step"]) == ["−0.3 points"]
  tab.type("Link by", "One period")
  expect facts(tab, 1, ["Overlap"]) == ["2 quarters"]
  expect facts(tab, 1, factor_facts) == ["× 1.7959", "One period", "2005 Q3"]
  expect not tab.is_visible(fallback) and not note(tab, 1).contains(fallback)
}

test "an overlap is drawn with the method's factor, and its base is shaded" {
  tab = open_tab("/?link=period")
  older = tab.attribute(css(".seam-card:first-child path.older"), "d") else ""
  newer = tab.attribute(css(".seam-card:first-child path.newer"), "d") else ""
  expect older.cut('h').0 == newer.cut('h').0 and older != newer

  // It's four of the twelve quarters.
  tab.type("Link by", "One year")
  expect tab.attribute(css(".seam-card:first-child rect"), "x") == "0"
  expect (tab.attribute(css(".seam-card:first-child rect"), "width") else "").starts_with("33.33")
}

test "an edited address can't put a seam where it doesn't fit" {
  // They're before the usual period, past the older edition's end, and outside the period.
  moves = "CON-V78_CON-V00_1999-Q4.CON-V00_CON-V08_2009-Q3.CON-V08_CON-V16_9999"
  tab = open_tab("/?moves={moves}")
  refusals: List<Text> = [
    "The move to 1999 Q4 doesn't fit, so the seam is in its usual place, 2000 Q1.",
    "The move to 2009 Q3 doesn't fit, so the seam is in its usual place, 2008 Q1.",
    "The move to 9999 Q1 doesn't fit, so the seam is in its usual place, 2016 Q1.",
  ]
  expect tab.texts(css(".move-note")) == refusals
  for index, refusal in refusals { expect note(tab, index + 1).contains(refusal) }
  expect download(tab).row("1996-Q1").linked == "9651.10"
}

test "a seam can be moved as far as the older edition goes without a gap, and put back" {
  tab = open_tab("/")
  expect choices(tab, 2) == ("2008 Q1", "2009 Q2", 6) and tab.is_disabled("Put the seams back")
  tab.type("CON-V08 takes over in", "2009 Q2")
  saved = download(tab)
  expect saved.row("2009-Q1").edition == "CON-V00" and saved.row("2009-Q2").edition == "CON-V08"
  expect saved.row("2008-Q1").seam == "" and saved.row("2009-Q2").seam == "B"
  expect saved.row("1996-Q1").linked == "9651.10" and saved.row("2009-Q1").linked == "11868.40"
  expect tab.texts(css(".move-note")) == ["The seam was moved from 2008 Q1 to 2009 Q2."]
  expect note(tab, 2).starts_with("2000 Q1 – 2009 Q1: ")
  expect note(tab, 2).contains("The seam was moved from 2008 Q1 to 2009 Q2.")

  tab.type("Link by", "One year")
  expect facts(tab, 2, factor_facts) == ["× 1.3525", "One year", "2009 Q4 – 2010 Q3"]
  expect facts(tab, 2, ["Step"]) == ["−0.2 points"]
  expect download(tab).row("1996-Q1").linked == "9712.87"

  tab.type("Link by", "One period")
  before = tab.screen()
  tab.reload()
  expect tab.screen() == before
  expect facts(tab, 2, ["Link factor"]) == ["× 1.3504"]
  expect download(tab).row("1996-Q1").linked == "9686.78"

  tab.click("Put the seams back")
  expect places(tab) == ["2000 Q1", "2008 Q1", "2016 Q1"] and tab.value("Link by") == "period"
  expect tab.count(css(".move-note")) == 0 and tab.is_focused(css("#seams-title"))
}

test "seams stop short of each other, and a move that doesn't fit is remembered" {
  ninth = "CON-V78 → CON-V00 → CON-V01 → CON-V08"
  tab = open_tab("/?to=2018-Q4")
  tab.click(css("button.more"))
  expect offered(tab)[8] == ninth
  open_finalist(tab, ninth)
  expect choices(tab, 1) == ("2000 Q1", "2000 Q4", 4)
  tab.type("CON-V01 takes over in", "2003 Q1")
  expect choices(tab, 1) == ("2000 Q1", "2002 Q4", 12)
  tab.type("CON-V00 takes over in", "2002 Q1")
  expect choices(tab, 2) == ("2002 Q2", "2007 Q4", 23)
  open_finalist(tab, "CON-V78 → CON-V00 → CON-V08")
  expect places(tab) == ["2002 Q1", "2008 Q1"]

  tab.type("To year", "2002")
  open_finalist(tab, "CON-V78 → CON-V00")
  expect places(tab) == ["2002 Q1"]
  open_finalist(tab, "CON-V78 → CON-V00 → CON-V01")
  expect places(tab) == ["2000 Q1", "2001 Q1"]
  expect tab.texts(css(".move-note")) == [
    "The move to 2002 Q1 doesn't fit, so the seam is in its usual place, 2000 Q1.",
    "The move to 2003 Q1 doesn't fit, so the seam is in its usual place, 2001 Q1.",
  ]

  tab.type("To year", "2018")
  open_finalist(tab, ninth)
  expect places(tab) == ["2002 Q1", "2003 Q1", "2008 Q1"]
}

test "at another frequency, a move applies to the period in which it starts" {
  tab = open_tab("/")
  tab.type("CON-V00 takes over in", "2002 Q3")
  tab.type("CON-V08 takes over in", "2009 Q2")
  tab.click("Annual")
  tab.click(css("button.more"))
  open_finalist(tab, "CON-V78 → CON-V00 → CON-V08 → CON-V16")
  expect places(tab) == ["2002", "2008", "2016"] and facts(tab, 1, ["Step"]) == ["−0.6 points"]
  expect card(tab, 2, ".move-note")
    == ["The move to 2009 doesn't fit, so the seam is in its usual place, 2008."]
  tab.click("Quarterly")
  expect places(tab) == ["2002 Q3", "2009 Q2", "2016 Q1"]
}

test "a look at annual figures on another subject leaves a seam where it was moved" {
  tab = open_tab("/")
  tab.type("Link by", "One period")
  tab.type("CON-V00 takes over in", "2002 Q3")
  tab.click("Half a century of harvests")
  tab.reload()
  tab.click("Thirty years of building")
  expect places(tab)[0] == "2002 Q3" and download(tab).row("1996-Q1").linked == "9439.05"
}

test "a move is kept as it was picked, until another period is" {
  tab = open_tab("/")
  tab.type("CON-V00 takes over in", "2002 Q3")
  tab.click("Annual")
  tab.click(css("button.more"))
  open_finalist(tab, "CON-V78 → CON-V00 → CON-V08 → CON-V16")
  expect places(tab)[0] == "2002"
  tab.click("Quarterly")
  expect places(tab)[0] == "2002 Q3"
  tab.click("Annual")
  tab.type("CON-V00 takes over in", "2001")
  tab.click("Quarterly")
  expect places(tab)[0] == "2001 Q1"
  tab.back()
  tab.back()
  tab.back()
  expect places(tab)[0] == "2002 Q3"
}

test "a move to a month is kept, even through a year in which it's the usual seam" {
  tab = open_tab("/?frequency=monthly&from=2006-01&to=2010-12")
  open_finalist(tab, "CON-V00 → CON-V09")
  tab.type("CON-V09 takes over in", "Dec 2007")
  for (frequency, place) in [
    ("Quarterly", "2007 Q4"),
    ("Annual", "2007"),
    ("Quarterly", "2007 Q4"),
    ("Monthly", "Dec 2007"),
  ] {
    tab.click(frequency)
    expect places(tab) == [place]
  }
}

test "a move to a month that starts a quarter is written as that quarter, and read as the month" {
  tab = open_tab("/")
  tab.click("Monthly")
  tab.type("From year", "2006")
  tab.type("To year", "2010")
  open_finalist(tab, "CON-V00 → CON-V09")
  tab.type("CON-V09 takes over in", "Jul 2007")
  expect tab.address().contains("&overlap=4-quarterly&")
  expect tab.address().ends_with("&moves=CON-V00_CON-V09_2007-Q3")
  tab.reload()
  expect card(tab, 1, ".move-note") == ["The seam was moved from Jun 2006 to Jul 2007."]
}

test "a yearly change takes in both of a year's seams, by any method" {
  tab = open_tab("/")
  tab.type("To year", "2018")
  tab.click(css("button.more"))
  open_finalist(tab, "CON-V78 → CON-V00 → CON-V01 → CON-V08")
  tab.type("CON-V00 takes over in", "2000 Q4")
  tab.press_in(css(".plot"), "home")
  for _ in 0..20 { tab.press("right") }
  for (method, yearly, size) in [
    ("Whole overlap", "+2.2%", "+2.1 points"),
    ("One year", "−2.0%", "−1.8 points"),
    ("One period", "−0.4%", "0.0 points"),
  ] {
    tab.type("Link by", method)
    expect labeled(tab, ".readout", ["Period", "On a year earlier"]) == ["2001 Q1", yearly]
    expect facts(tab, 2, ["Step"]) == [size]
  }
}

test "a monthly seam rests on the nearer year, on either side of a gap" {
  tab = open_tab("/?subject=manufacturing&frequency=monthly&from=2000-01&to=2015-12&link=year")
  expect offered(tab) == ["MAN-V93 → MAN-V09"]
  expect choices(tab, 1) == ("Jan 2009", "Jan 2010", 13)
  for (month, ratio, base, size) in [
    ("Aug 2009", "× 1.5202", "Feb 2009 – Jan 2010", "+1.4 points"),
    ("Sep 2009", "× 1.5273", "Mar 2010 – Feb 2011", "+0.3 points"),
  ] {
    tab.type("MAN-V09 takes over in", month)
    expect facts(tab, 1, factor_facts) == [ratio, "One year", base]
    expect facts(tab, 1, ["Step"]) == [size]
  }
}

test "a move is dropped by picking the usual period, or by its button if it doesn't fit" {
  tab = open_tab("/?moves=CON-V78_CON-V00_2002-Q3.CON-V00_CON-V08_2009-Q3")
  expect tab.texts(css(".seam-card button")) == ["Forget seam B's move"]
  tab.click("Forget seam B's move")
  expect tab.address().ends_with("&moves=CON-V78_CON-V00_2002-Q3")
  tab.type("CON-V00 takes over in", "2000 Q1")
  expect tab.address().ends_with("&moves=")
  tab.back()
  expect places(tab)[0] == "2002 Q3"
}

test "putting the seams back leaves the moves of other finalists" {
  tab = open_tab("/?moves=CON-V78_CON-V00_2002-Q3.CON-V09_CON-V16_2017-Q1")
  tab.click("Put the seams back")
  open_finalist(tab, "2")
  expect places(tab) == ["2000 Q1", "2006 Q3", "2017 Q1"]
}

test "a card's columns are clearly apart at every width" {
  set_time_limit(120s)

  tab = open_tab(each("/", "/?frequency=monthly&from=2000-01"))

  // The cards are at their narrowest at 586 and 1,200, where one more has just fitted in a row.
  for width in [320, 360, 586, 768, 920, 1200, 1280, 1440, 1920] {
    tab.resize(width, 800)
    for row in [".linking", ".method", ".step-parts"] {
      cells = ".seam-card:first-child {row} div"
      boxes = tab.bounding_boxes(css(cells))
      expect boxes.size >= 2
      for index, box in boxes {
        expect not tab.overflows_horizontally(css("{cells}:nth-child({index + 1})"))
        if boxes.get(index + 1) is some(next) { expect next.x - (box.x + box.width) >= 15.0 }
      }
    }

    expect not tab.overflows_horizontally(css(".seam-card:first-child"))
  }
}
