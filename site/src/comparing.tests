// Compares the finalists on the page. The expected figures are the owner's, or were worked out from
// the catalog's raw ones, apart from this code.
import test_tabs { BrowserTab, css, open_tab }
import ./helpers { saved_row }

with test_tabs

// A period's `lowest` and `highest`, in the CSV.
fn saved_band(tab: BrowserTab, period: Str) -> List<Text> { saved_row(tab, period)[8..] }

// The cells of every line of the CSV, apart from its header.
fn saved_rows(tab: BrowserTab) -> List<List<Text>> {
  tab.click("Download CSV")
  text = (tab.downloads().last() else panic("a file was saved")).text()
  text.lines()[1..].map(line => line.split(',').list().map(cell => Text(cell)))
}

fn open_finalist(tab: BrowserTab, rank: Int) { tab.click(css(".finalist .rank", text: "{rank}")) }

test "the band closes where the finalists share an edition, whichever of them is open" {
  tab = open_tab("/")
  rows = saved_rows(tab)
  expect rows[0][..2] == ["1996-Q1", "9651.10"] and rows[0][8..] == ["9107.99", "10569.38"]
  expect saved_band(tab, "2008-Q1") == ["13556.80", "13866.59"]
  expect rows[80][0] == "2016-Q1" and rows[80][8..] == ["13961.00", "13961.00"]
  expect rows[80..].all(row => row[8] == row[1] and row[9] == row[1])

  open_finalist(tab, 3)
  expect saved_row(tab, "1996-Q1")[1] != "9651.10"
  expect saved_rows(tab).map(row => row[8..].list()) == rows.map(row => row[8..].list())
}

test "the band follows the method, and a move in a finalist that isn't open" {
  tab = open_tab("/")
  tab.type("Link by", "One period")
  expect saved_band(tab, "1996-Q1") == ["9103.54", "9945.88"]
  open_finalist(tab, 3)
  tab.type("CON-V01 takes over in", "2002 Q3")
  open_finalist(tab, 1)
  expect saved_band(tab, "1996-Q1") == ["9103.54", "10000.52"]
  expect saved_row(tab, "1996-Q1")[1] == "9654.93"
}

test "the band takes in finalists beyond the best four, at the open one's level" {
  tab = open_tab("/")
  tab.type("To year", "2018")
  expect tab.texts(css(".rank")) == ["1", "2", "3", "4"]
  expect saved_band(tab, "1996-Q1") == ["7209.93", "8465.53"]
  expect saved_band(tab, "2018-Q4") == ["12832.00", "12832.00"]

  open_finalist(tab, 2)
  expect tab.texts(css(".ribbon li")) == ["CON-V78", "CON-V00", "CON-V09"]
  expect saved_band(tab, "1996-Q1") == ["9728.24", "11422.40"]
  expect saved_band(tab, "2018-Q4") == ["17314.00", "17314.00"]
}

test "an unticked edition has no part in the band" {
  tab = open_tab("/")
  tab.click("Use CON-V01")
  expect saved_band(tab, "1996-Q1") == ["9107.99", "9651.10"]
}

test "the CSV has the band for years too, in any mode" {
  tab = open_tab("/")
  tab.click("Annual")
  expect tab.texts(css(".ribbon li")) == ["CON-V12", "CON-V16"]
  for mode in tab.texts(css(".chart button")) {
    tab.click(css(".chart button", text: mode))
    row = saved_row(tab, "1996")
    expect row[1] == "38812.94" and row[8..] == ["37004.18", "42943.10"]
  }
}

test "a single series and a chain are compared with each other" {
  tab = open_tab("/?subject=exports&basis=current&from=1980-Q1")
  expect tab.texts(css(".ribbon li")) == ["EXP-C75"]
  expect saved_band(tab, "1980-Q1") == ["2709.67", "2754.00"]
  tab.click(css(".finalist .codes", text: "EXP-C75 → EXP-C95"))
  expect saved_band(tab, "1980-Q1") == ["2958.02", "3006.41"]
}

test "a lone finalist has no band" {
  tab = open_tab("/?subject=manufacturing&frequency=monthly&from=2000-01&to=2015-12")
  rows = saved_rows(tab)
  expect rows.size == 192 and rows.all(row => row[8..] == ["", ""])
}

test "asking for either price basis doesn't mix them in the band" {
  tab = open_tab("/?subject=farming&frequency=annual&basis=either&from=1975")
  expect saved_band(tab, "1975") == ["2758.36", "2765.00"]
  open_finalist(tab, 3)
  expect saved_band(tab, "1975") == ["", ""]
}
