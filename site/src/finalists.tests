import test_tabs { BrowserTab, css, open_tab }
import ./page_helpers { offered, open_finalist }

with test_tabs

// The badges of the open finalist's seams, in alphabetical order.
fn seam_badges(tab: BrowserTab) -> List<Text> { tab.texts(css(".seam-card .badge")).sorted() }

test "a short chain that agrees badly can be ranked below a longer one" {
  tab = open_tab("/?subject=manufacturing&from=1985-Q1")
  expect offered(tab)[0] == "MAN-V86 → MAN-V09"
  tab.click("Best agreement")
  expect offered(tab)[0] == "MAN-V75 → MAN-V93 → MAN-V09"
}

test "of two chains with the same worst seam, the one with the better second-worst comes first" {
  tab = open_tab("/?frequency=annual&from=1975&to=2009")
  tab.click("Show all 9")
  expect offered(tab) == [
    "CON-V12",
    "CON-V78 → CON-V01",
    "CON-V78 → CON-V00 → CON-V08",
    "CON-V78 → CON-V00 → CON-V09",
    "CON-V78 → CON-V01 → CON-V08",
    "CON-V78 → CON-V01 → CON-V09",
    "CON-V78 → CON-V00 → CON-V01",
    "CON-V78 → CON-V00 → CON-V01 → CON-V08",
    "CON-V78 → CON-V00 → CON-V01 → CON-V09",
  ]
  open_finalist(tab, "8")
  expect seam_badges(tab) == ["Close 0.43%", "Close 0.85%", "Poor 2.88%"]
  open_finalist(tab, "9")
  expect seam_badges(tab) == ["Close 0.43%", "Poor 2.78%", "Poor 2.88%"]
}

test "the second-worst seam breaks a tie in either order, and outranks nothing else" {
  tied: List<Text> = ["CON-V00 → CON-V01 → CON-V08", "CON-V00 → CON-V01 → CON-V09"]
  tab = open_tab("/?from=2000-Q1&to=2018-Q4")
  tab.click("Show all 12")
  expect offered(tab)[6..8] == tied
  open_finalist(tab, "7")
  expect seam_badges(tab) == ["Poor 2.51%", "Poor 3.64%"]
  open_finalist(tab, "8")
  expect seam_badges(tab) == ["Poor 3.03%", "Poor 3.64%"]
  tab.click("Best agreement")
  expect offered(tab)[8..10] == tied
  expect offered(tab)[..2] == ["CON-V00 → CON-V08", "CON-V00 → CON-V08 → CON-V16"]
  open_finalist(tab, "1")
  expect seam_badges(tab) == ["Close 0.66%"]
  open_finalist(tab, "2")
  expect seam_badges(tab) == ["Close 0.34%", "Close 0.66%"]
}

test "single series that came out in the same year are in the order of their codes" {
  tab = open_tab("/?subject=farming&frequency=annual&from=1980&to=1995&basis=either")
  expect offered(tab) == ["FAR-C75", "FAR-V75"]
}

test "a long list is cut to the best four, and the one that's open" {
  tab = open_tab("/?joins=4")
  expect tab.texts(css(".rank")) == ["1", "2", "3", "4"]
  tab.click("Show all 6")
  open_finalist(tab, "6")
  tab.click("Show only the best 4")
  expect tab.texts(css(".rank")) == ["1", "2", "3", "4", "6"]
}
