// Compares the finalists on the page. The expected figures are the owner's, or were worked out from
// the catalog's raw ones, apart from this code.
import test_tabs { BrowserTab, css, open_tab }
import ./page_helpers { download, labeled, open_finalist }

with test_tabs

fn caption(tab: BrowserTab) -> Text { tab.texts(css(".compared")).join("") }

// The lowest and the highest that the readout gives for the first period.
fn first_readout(tab: BrowserTab) -> List<Text> {
  tab.press_in(css(".plot"), "home")
  labeled(tab, ".readout", ["Lowest", "Highest"])
}

// The band's corners, each as "x,y".
fn corners(tab: BrowserTab) -> List<Text> {
  points = tab.attribute(css(".plot .band"), "points") else ""
  points.split(' ').list().map(corner => Text(corner))
}

test "the band closes where the finalists share an edition, whichever of them is open" {
  tab = open_tab("/")
  rows = download(tab).rows
  expect rows[0].period == "1996-Q1" and rows[0].linked == "9651.10"
  expect rows[0].band() == ["9107.99", "10569.38"]
  expect download(tab).row("2008-Q1").band() == ["13556.80", "13866.59"]
  expect rows[80].period == "2016-Q1" and rows[80].band() == ["13961.00", "13961.00"]
  expect rows[80..].all(row => row.lowest == row.linked and row.highest == row.linked)

  open_finalist(tab, "3")
  expect download(tab).row("1996-Q1").linked != "9651.10"
  expect download(tab).rows.map(row => row.band()) == rows.map(row => row.band())
}

test "the band follows the method, and a move in a finalist that isn't open" {
  tab = open_tab("/")
  tab.type("Link by", "One period")
  expect download(tab).row("1996-Q1").band() == ["9103.54", "9945.88"]
  open_finalist(tab, "3")
  tab.type("CON-V01 takes over in", "2002 Q3")
  open_finalist(tab, "1")
  expect download(tab).row("1996-Q1").band() == ["9103.54", "10000.52"]
  expect download(tab).row("1996-Q1").linked == "9654.93"
}

test "the band takes in finalists beyond the best four, at the open one's level" {
  tab = open_tab("/")
  tab.type("To year", "2018")
  tab.click("Compare")
  expect tab.texts(css(".rank")) == ["1", "2", "3", "4"]
  expect caption(tab) == "9 other finalists are compared."
  expect first_readout(tab) == ["7,210", "8,466"]
  expect download(tab).row("1996-Q1").band() == ["7209.93", "8465.53"]
  expect download(tab).row("2018-Q4").band() == ["12832.00", "12832.00"]

  open_finalist(tab, "2")
  expect tab.texts(css(".ribbon li")) == ["CON-V78", "CON-V00", "CON-V09"]
  expect first_readout(tab) == ["9,728", "11,422"]
  expect download(tab).row("1996-Q1").band() == ["9728.24", "11422.40"]
  expect download(tab).row("2018-Q4").band() == ["17314.00", "17314.00"]

  // The seventh is the highest in 1996 Q1.
  tab.click("Show all 10")
  open_finalist(tab, "7")
  row = download(tab).row("1996-Q1")
  expect row.highest == row.linked
}

test "an unticked edition has no part in the band" {
  tab = open_tab("/")
  tab.click("Compare")
  tab.click("Use CON-V01")
  expect caption(tab) == "1 other finalist is compared."
  expect download(tab).row("1996-Q1").band() == ["9107.99", "9651.10"]
}

test "the CSV has the band for years too, in any mode" {
  tab = open_tab("/")
  tab.click("Annual")
  expect tab.texts(css(".ribbon li")) == ["CON-V12", "CON-V16"]
  for mode in tab.texts(css(".chart button")) {
    tab.click(css(".chart button", text: mode))
    row = download(tab).row("1996")
    expect row.linked == "38812.94" and row.band() == ["37004.18", "42943.10"]
  }
}

test "a single series and a chain are compared with each other" {
  tab = open_tab("/?subject=exports&basis=current&from=1980-Q1")
  expect tab.texts(css(".ribbon li")) == ["EXP-C75"]
  expect download(tab).row("1980-Q1").band() == ["2709.67", "2754.00"]
  tab.click("Compare")
  expect tab.texts(css(".legend li")) == ["Lowest to highest of the finalists"]
  open_finalist(tab, "EXP-C75 → EXP-C95")
  expect download(tab).row("1980-Q1").band() == ["2958.02", "3006.41"]
}

test "a lone finalist has no band" {
  tab = open_tab("/?subject=manufacturing&frequency=monthly&from=2000-01&to=2015-12")
  rows = download(tab).rows
  expect rows.size == 192 and rows.all(row => row.band() == ["", ""])

  tab.click("Compare")
  expect caption(tab) == "There's no other finalist to compare."
  expect tab.count(css(".plot .used")) == 2 and tab.texts(css(".flag")) == ["A Jan 2009"]
  expect tab.count(css(".plot .band")) == 0 and first_readout(tab) == ["–", "–"]
  expect tab.texts(css(".legend li")) == ["Seam", "Overlap of two editions"]
}

test "asking for either price basis doesn't mix them in the band" {
  tab = open_tab("/?subject=farming&frequency=annual&basis=either&from=1975")
  tab.click("Compare")
  expect caption(tab)
    == "1 other finalist is compared. 1 is on the other price basis, and left out."
  expect download(tab).row("1975").band() == ["2758.36", "2765.00"]
  open_finalist(tab, "3")
  expect caption(tab)
    == "There's no other finalist to compare. 2 are on the other price basis, and left out."
  expect download(tab).row("1975").band() == ["", ""] and tab.count(css(".plot .band")) == 0
}

test "Compare draws the linked line and its seams over the band" {
  tab = open_tab("/")
  line = tab.attribute(css(".plot .thread"), "d")
  expect tab.texts(css(".chart button")) == ["Linked", "As published", "Growth", "Compare"]
  tab.click("Compare")
  expect tab.texts(css(".chart figcaption p"))
    == ["Quarterly, in million crowns at 2020 prices", "3 other finalists are compared."]
  expect tab.attribute(css(".plot .band + .thread"), "d") == line
  expect tab.texts(css(".flag")) == ["A 2000 Q1", "B 2008 Q1", "C 2016 Q1"]
  expect tab.texts(css(".legend li"))
    == ["Lowest to highest of the finalists", "Seam", "Overlap of two editions"]
  expect tab.texts(css(".readout dt")) == [
    "Period", "Edition", "Sum of 3 months", "Rescaled by", "Linked", "On a year earlier", "Lowest",
    "Highest",
  ]
  expect labeled(tab, ".readout", ["Lowest", "Highest"]) == ["17,173", "17,173"]
  expect first_readout(tab) == ["9,108", "10,569"]

  // 10,569 is 74.31% of the way down from 18,000 to 8,000, and 9,108 is 88.92%.
  drawn = corners(tab)
  expect drawn.size == 240 and drawn[0] == "0.42,74.31" and drawn[239] == "0.42,88.92"
  expect drawn[119..121] == ["99.58,8.27", "99.58,8.27"]
}

test "the axis makes room for the whole band" {
  tab = open_tab("/")
  var went_lower = false, went_higher = false
  for year in ["2007", "2018"] {
    tab.type("To year", year)
    for rank in 1..=3 {
      open_finalist(tab, "{rank}")
      tab.click(css(".chart button", text: "Linked"))
      usual = tab.texts(css(".tick"))
      tab.click("Compare")
      ticks = tab.texts(css(".tick"))
      if ticks.first() != usual.first() { went_lower = true }
      if ticks.last() != usual.last() { went_higher = true }
      for corner in corners(tab) {
        expect corner.cut(',').1?.to_float() is some(y) and 0.0 <= y <= 100.0
      }
    }
  }

  // The searches have to need more room at each end than the line does.
  expect went_lower and went_higher
}

test "comparing leaves the finalists, the seams, the figures and the other modes as they were" {
  tab = open_tab("/?to=2018-Q4&link=year&moves=CON-V78_CON-V00_2002-Q3")
  rest = css(".finalist, .flag, .seam-card, .figure-table td, .source-note p")
  (shown, saved) = (tab.texts(rest), download(tab).rows)
  for mode in ["Linked", "As published", "Growth"] {
    tab.click("Compare")
    expect tab.texts(rest) == shown and download(tab).rows == saved
    tab.click(css(".chart button", text: mode))
    expect tab.count(css(".plot .band, .key-band, .compared")) == 0
    expect tab.count(css(".readout dd")) == 6
  }
}

test "the band follows the search, through a single period and a dead end" {
  tab = open_tab("/")
  tab.click("Compare")
  tab.click("Annual")
  expect corners(tab).size == 60 and first_readout(tab) == ["37,004", "42,943"]
  tab.type("To year", "1996")
  expect corners(tab).size == 2 and corners(tab)[0] == corners(tab)[1]
  tab.click("Monthly")
  expect tab.count(css(".chart")) == 0
  tab.click("Thirty years of building")
  expect corners(tab).size == 240 and first_readout(tab) == ["9,108", "10,569"]
}

test "the four modes and the longer readout fit a phone" {
  tab = open_tab("/")
  tab.click("Compare")
  for width in [320, 360] {
    tab.resize(width, 740)
    expect not tab.overflows_horizontally(css("html"))
    expect not tab.overflows_horizontally(css(".chart figcaption"))
    expect not tab.overflows_horizontally(css(".chart .segmented"))
  }
}
