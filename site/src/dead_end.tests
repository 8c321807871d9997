import test_tabs { css, open_tab }
import ./page_helpers { offered }

with test_tabs

test "a dead end says where it stopped, and its advice leads somewhere" {
  tab = open_tab("/")
  tab.type("Price basis", "Current prices")
  expect tab.is_visible(
    "The furthest that anything reaches back from the end of your period is 2004 Q1, "
      + "with CON-C04 → CON-C14."
  )
  expect tab.count(css(".chart")) == 0
  tab.click("Settle for 2004 Q1 – 2025 Q4")
  expect offered(tab) == ["CON-C04 → CON-C14"] and tab.value("From year") == "2004"
  expect tab.is_focused(css("#results-title"))
}

test "of two parts that are as long, the later is the one to settle for" {
  tab = open_tab("/")
  tab.type("Price basis", "Current prices")
  tab.type("From year", "1990")
  tab.type("To year", "2017")
  expect tab.texts(css(".dead-end button"))
    == ["Settle for 2004 Q1 – 2017 Q4", "Use figures that are inflation-adjusted"]
}

test "each single change that's enough has a button, in a fixed order" {
  tab = open_tab("/")
  tab.type("From year", "2001")
  tab.type("Most joins", "2")
  tab.type("Least overlap", "12 quarters")
  tab.click("Use CON-V01")
  tab.click("Use CON-V09")
  expect tab.texts(css(".dead-end button")) == [
    "Bring back CON-V09",
    "Accept an overlap of 8 quarters",
    "Settle for 2008 Q1 – 2025 Q4",
    "Use annual figures",
  ]
  expect tab.texts(css(".dead-end li"))
    .has("CON-V09 goes further back, but it isn't an older edition than CON-V08.")
}

test "with nothing for the last period, it names the editions that have it" {
  tab = open_tab("/")
  tab.click("Use CON-V16")
  expect tab.texts(css(".dead-end h3"))
    == ["No edition that fits your search has a figure for 2025 Q4."]
  expect tab.texts(css(".dead-end li"))
    == ["CON-V16 has one, but you've left it out.", "CON-C14 has one, but it's in current prices."]
}

const retail = "/?subject=retail&basis=current"

test "a suggestion that takes two changes keeps to the wanted period" {
  months = "frequency=monthly&from=1980-01&to=2009-12"
  for period in ["from=1980-Q1&to=2009-Q4", months] {
    tab = open_tab("{retail}&{period}&without=RET-C85.RET-C15")
    expect tab.texts(css(".dead-end button"))
      == ["Bring back RET-C85, and use quarterly figures for 1985 Q1 – 2009 Q4"]
    tab.click(css(".dead-end button"))
    expect tab.texts(css(".ribbon li")) == ["RET-C85"] and not tab.is_checked("Use RET-C15")
  }

  expect open_tab("{retail}&{months}").texts(css(".dead-end button"))
    == ["Use quarterly figures for 1985 Q1 – 2009 Q4"]
}

test "other years are offered if the period can't be had, or to bring nothing back" {
  tab = open_tab("{retail}&from=1975-Q1&to=1980-Q4&without=RET-C85.RET-C15")
  expect tab.texts(css(".dead-end button"))
    == ["Bring back RET-C85 and RET-C15, and use quarterly figures for 1985 Q1 – 2025 Q4"]
  tab.visit("{retail}&from=1980-Q1&to=2009-Q4&without=RET-C85")
  expect tab.texts(css(".dead-end button")) == ["Use quarterly figures for 2020 Q3 – 2025 Q4"]
}
