import random
import test_tabs { BrowserTab, css, open_tab, wait }
import ./page_helpers { offered, open_finalist, status }

with test_tabs

test "an edition that's unticked is left out until it's ticked again" {
  tab = open_tab("/")
  tab.click("Use CON-V00")
  expect offered(tab)[0] == "CON-V78 → CON-V01 → CON-V08 → CON-V16"
  tab.click("Use CON-V08")
  tab.reload()
  expect offered(tab) == ["CON-V78 → CON-V01 → CON-V09 → CON-V16"]
  tab.click("Use CON-V00")
  expect offered(tab)[0] == "CON-V78 → CON-V00 → CON-V09 → CON-V16"
  expect tab.is_checked("Use CON-V00") and not tab.is_checked("Use CON-V08")
}

test "an edition stays out through a change of subject" {
  tab = open_tab("/")
  tab.click("Use CON-V00")
  tab.type("Subject", "Retail sales")
  tab.type("Subject", "Construction output")
  expect not tab.is_checked("Use CON-V00")
  expect offered(tab)[0] == "CON-V78 → CON-V01 → CON-V08 → CON-V16"
}

test "leaving out the only way through is named as the reason" {
  tab = open_tab("/")
  tab.click("Use CON-V78")
  expect tab.is_visible("CON-V78 goes further back, but you've left it out.")
  expect tab.attribute(css(".taken.edition-2"), "aria-label") == "Used for 2000 Q1 – 2007 Q4"
  tab.click("Bring back CON-V78")
  expect tab.is_checked("Use CON-V78") and tab.count(css(".finalist")) == 4
}

test "a suggestion for another period keeps out what was unticked" {
  tab = open_tab("/?subject=retail&from=1975-Q1&to=1980-Q4")
  tab.click("Use RET-V88")
  tab.click(css(".dead-end button"))
  expect offered(tab) == ["RET-V10"] and not tab.is_checked("Use RET-V88")
}

test "only the edition that's needed is brought back" {
  tab = open_tab("/?without=CON-V00.CON-V78")
  tab.click(css(".dead-end button.primary"))
  expect tab.is_checked("Use CON-V78") and not tab.is_checked("Use CON-V00")
}

test "leaving out part of the open chain opens the best one that's left" {
  tab = open_tab("/")
  open_finalist(tab, "4")
  tab.click("Use CON-V01")
  expect tab.texts(css(".ribbon li")) == ["CON-V78", "CON-V00", "CON-V08", "CON-V16"]
}

test "the timeline shows what's published, what's used and what's missing" {
  tab = open_tab("/")
  expect tab.count(css(".coverage .edition")) == 10

  // The annual edition and the three in current prices can't help.
  expect tab.texts(css(".idle b")) == ["CON-V12", "CON-C80", "CON-C04", "CON-C14"]

  // The second row is CON-V00. The timeline has the 51 years from 1975.
  track = tab.bounding_boxes(css(".edition .track"))[1]
  published = tab.bounding_boxes(css(".published"))[1]
  taken = tab.bounding_box(css(".taken[aria-label='Used for 2000 Q1 – 2007 Q4']"))
  gap = tab.bounding_box(css(".gap[aria-label='No figure for Aug 2009']"))
  year = track.width / 51.0
  wanted = tab.bounding_boxes(css(".wanted"))[1]
  expect (wanted.x - track.x - 21.0 * year).abs() < 1.0
  expect (wanted.width - 30.0 * year).abs() < 1.0
  expect (published.x - track.x - 25.0 * year).abs() < 1.0
  expect (published.width - 11.0 * year).abs() < 1.0
  expect (taken.x - published.x).abs() < 1.0 and (taken.width - 8.0 * year).abs() < 1.0
  expect (gap.x - published.x - 9.6 * year).abs() < 1.0 and gap.overlaps(published)
}

test "the dates of missing figures can be read without a pointer" {
  tab = open_tab("/?subject=tourism&frequency=monthly&basis=current&from=2017-01")
  expect tab.has_text(css(".coverage"), "No figure for Apr 2010 or May 2010")
}

test "every edition's row writes out just the dates that it lacks" {
  tab = open_tab("/")
  for series in catalog {
    tab.type("Subject", series.subject.title)
    row = tab.texts(css(".edition label")).first_where(text => text.starts_with(series.code))
      else panic("every edition on the subject has a row")
    written = row.cut_text("No figure for ").1 else ""
    expect written == series.gaps().map(gap => series.frequency.label(gap)).join(" or ")
  }
}

test "the chain that's traced at a dead end follows its moves" {
  tab = open_tab("/?basis=current&moves=CON-C04_CON-C14_2015-Q3")
  expect tab.attribute(css(".taken.edition-1"), "aria-label") == "Used for 2004 Q1 – 2015 Q2"
}

fn box(code: Str) -> Text { css("[aria-label='Use {code}']") }

// Scrolls an edition's box as near to `y` in the window as the page allows, and points at it.
fn point_at_box(tab: BrowserTab, code: Str, y: F64) {
  tab.hover(box(code))
  tab.scroll_by(box(code), 0.0, tab.bounding_box(box(code)).y - y)
  tab.hover(box(code))
}

// Clicks without moving the pointer, and expects the box to stay where it is.
fn click_in_place(tab: BrowserTab, code: Str) {
  (before, was_ticked) = (tab.bounding_box(box(code)), tab.is_checked(box(code)))
  tab.pointer_down()
  tab.pointer_up()
  wait(1s)
  after = tab.bounding_box(box(code))
  expect tab.is_checked(box(code)) != was_ticked
  expect (after.y - before.y).abs() <= 2.0 and (after.x - before.x).abs() <= 2.0
}

test "a second click in the same place ticks the same edition again" {
  set_time_limit(120s)

  (code, expected) = each(
    ("CON-V00", "2 chains cover all 120 quarters."),
    ("CON-V08", "2 chains cover all 120 quarters."),
    ("CON-V16", "Nothing covers all 120 quarters."),
  )
  tab = open_tab("/")
  tab.resize(1280, 900)
  point_at_box(tab, code, 450.0)
  click_in_place(tab, code)
  expect status(tab) == expected
  click_in_place(tab, code)
  expect tab.count(css(".reminder")) == 0 and tab.count(css(".finalist")) == 4
}

test "a box that's toggled from the keyboard keeps its place and the focus" {
  tab = open_tab("/")
  tab.resize(1280, 900)
  point_at_box(tab, "CON-V78", 450.0)
  tab.focus(box("CON-V78"))
  before = tab.bounding_box(box("CON-V78"))
  for (expected, finalists) in [
    ("Nothing covers all 120 quarters.", 0),
    ("4 chains cover all 120 quarters.", 4),
  ] {
    tab.press("space")
    wait(1s)
    after = tab.bounding_box(box("CON-V78"))
    expect status(tab) == expected and tab.count(css(".finalist")) == finalists
    expect tab.is_focused(box("CON-V78"))
    expect (after.y - before.y).abs() <= 2.0 and (after.x - before.x).abs() <= 2.0
  }
}

test "a box stays where it is, in any window, wherever the page is scrolled to" {
  set_time_limit(5m)

  (window_width, window_height) = each((360, 740), (800, 400), (1280, 900), (1920, 1400))
  var rng = random.new(window_width), dead_ends_toggled = 0
  tab = open_tab("/")
  tab.resize(window_width, window_height)

  // Each search has an edition that it can't do without.
  for (start, needed) in [
    ("/", "CON-V16"),
    ("/?joins=4&without=CON-V78", "CON-V78"),
    ("/?subject=farming&frequency=annual", "FAR-V14"),
  ] {
    for y in [10, window_height / 2, window_height - 30] {
      tab.visit(start)
      codes = tab.texts(css(".edition label b"))
      for code in [Text(needed), codes[rng.below(codes.size)]] {
        point_at_box(tab, code, F64(y))
        for _ in 0..rng.between(1, 3) {
          dead_ends = tab.count(css(".dead-end"))
          click_in_place(tab, code)
          if tab.count(css(".dead-end")) != dead_ends { dead_ends_toggled += 1 }
        }
      }
    }
  }

  expect dead_ends_toggled >= 9
}

test "the room that keeps a box in place goes with the next search, and doesn't come back" {
  tab = open_tab("/")
  tab.resize(1280, 1200)
  point_at_box(tab, "CON-V16", 1170.0)
  click_in_place(tab, "CON-V16")
  expect gap_under_dead_end(tab) > 300.0
  for frequency in ["Monthly", "Quarterly"] {
    tab.click(frequency)
    expect gap_under_dead_end(tab) < 50.0
  }
}

fn gap_under_dead_end(tab: BrowserTab) -> F64 {
  dead_end = tab.bounding_box(css(".dead-end"))
  tab.bounding_box(css("#coverage-title")).y - (dead_end.y + dead_end.height)
}
