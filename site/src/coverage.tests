import test_tabs { css, open_tab }
import ./page_helpers { offered, open_finalist }

with test_tabs

test "an edition that's unticked is left out until it's ticked again" {
  tab = open_tab("/")
  tab.click("Use CON-V00")
  expect offered(tab)[0] == "CON-V78 → CON-V01 → CON-V08 → CON-V16"
  tab.click("Use CON-V08")
  tab.reload()
  expect offered(tab) == ["CON-V78 → CON-V01 → CON-V09 → CON-V16"]
  tab.click("Use CON-V00")
  expect offered(tab)[0] == "CON-V78 → CON-V00 → CON-V09 → CON-V16"
  expect tab.is_checked("Use CON-V00") and not tab.is_checked("Use CON-V08")
}

test "an edition stays out through a change of subject" {
  tab = open_tab("/")
  tab.click("Use CON-V00")
  tab.type("Subject", "Retail sales")
  tab.type("Subject", "Construction output")
  expect not tab.is_checked("Use CON-V00")
  expect offered(tab)[0] == "CON-V78 → CON-V01 → CON-V08 → CON-V16"
}

test "leaving out the only way through is named as the reason" {
  tab = open_tab("/")
  tab.click("Use CON-V78")
  expect tab.is_visible("CON-V78 goes further back, but you've left it out.")
  expect tab.attribute(css(".taken.edition-2"), "aria-label") == "Used for 2000 Q1 – 2007 Q4"
  tab.click("Bring back CON-V78")
  expect tab.is_checked("Use CON-V78") and tab.count(css(".finalist")) == 4
}

test "a suggestion for another period keeps out what was unticked" {
  tab = open_tab("/?subject=retail&from=1975-Q1&to=1980-Q4")
  tab.click("Use RET-V88")
  tab.click(css(".dead-end button"))
  expect offered(tab) == ["RET-V10"] and not tab.is_checked("Use RET-V88")
}

test "only the edition that's needed is brought back" {
  tab = open_tab("/?without=CON-V00.CON-V78")
  tab.click(css(".dead-end button.primary"))
  expect tab.is_checked("Use CON-V78") and not tab.is_checked("Use CON-V00")
}

test "leaving out part of the open chain opens the best one that's left" {
  tab = open_tab("/")
  open_finalist(tab, "4")
  tab.click("Use CON-V01")
  expect tab.texts(css(".ribbon li")) == ["CON-V78", "CON-V00", "CON-V08", "CON-V16"]
}

test "the timeline shows what's published, what's used and what's missing" {
  tab = open_tab("/")
  expect tab.count(css(".coverage .edition")) == 10

  // The annual edition and the three in current prices can't help.
  expect tab.texts(css(".idle b")) == ["CON-V12", "CON-C80", "CON-C04", "CON-C14"]

  // The second row is CON-V00. The timeline has the 51 years from 1975.
  track = tab.bounding_boxes(css(".edition .track"))[1]
  published = tab.bounding_boxes(css(".published"))[1]
  taken = tab.bounding_box(css(".taken[aria-label='Used for 2000 Q1 – 2007 Q4']"))
  gap = tab.bounding_box(css(".gap[aria-label='No figure for Aug 2009']"))
  year = track.width / 51.0
  wanted = tab.bounding_boxes(css(".wanted"))[1]
  expect (wanted.x - track.x - 21.0 * year).abs() < 1.0
  expect (wanted.width - 30.0 * year).abs() < 1.0
  expect (published.x - track.x - 25.0 * year).abs() < 1.0
  expect (published.width - 11.0 * year).abs() < 1.0
  expect (taken.x - published.x).abs() < 1.0 and (taken.width - 8.0 * year).abs() < 1.0
  expect (gap.x - published.x - 9.6 * year).abs() < 1.0 and gap.overlaps(published)
}

test "the dates of missing figures can be read without a pointer" {
  tab = open_tab("/?subject=tourism&frequency=monthly&basis=current&from=2017-01")
  expect tab.has_text(css(".coverage"), "No figure for Apr 2010 or May 2010")
}

test "every edition's row writes out just the dates that it lacks" {
  tab = open_tab("/")
  for series in catalog {
    tab.type("Subject", series.subject.title)
    row = tab.texts(css(".edition label")).first_where(text => text.starts_with(series.code))
      else panic("every edition on the subject has a row")
    written = row.cut_text("No figure for ").1 else ""
    expect written == series.gaps().map(gap => series.frequency.label(gap)).join(" or ")
  }
}

test "the chain that's traced at a dead end follows its moves" {
  tab = open_tab("/?basis=current&moves=CON-C04_CON-C14_2015-Q3")
  expect tab.attribute(css(".taken.edition-1"), "aria-label") == "Used for 2004 Q1 – 2015 Q2"
}
