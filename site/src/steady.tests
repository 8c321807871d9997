import random
import test_tabs { BrowserTab, css, open_tab, wait }
import ./page_helpers { status }

with test_tabs

fn box(code: Str) -> Text { css("[aria-label='Use {code}']") }

// Scrolls an edition's box as near to `y` in the window as the page allows, and points at it.
fn point_at_box(tab: BrowserTab, code: Str, y: F64) {
  tab.hover(box(code))
  tab.scroll_by(box(code), 0.0, tab.bounding_box(box(code)).y - y)
  tab.hover(box(code))
}

// Clicks without moving the pointer, and expects the box to stay where it is.
fn click_in_place(tab: BrowserTab, code: Str) {
  (before, was_ticked) = (tab.bounding_box(box(code)), tab.is_checked(box(code)))
  tab.pointer_down()
  tab.pointer_up()
  wait(1s)
  after = tab.bounding_box(box(code))
  expect tab.is_checked(box(code)) != was_ticked
  expect (after.y - before.y).abs() <= 2.0 and (after.x - before.x).abs() <= 2.0
}

test "a second click in the same place ticks the same edition again" {
  set_time_limit(120s)

  (code, expected) = each(
    ("CON-V00", "2 chains cover all 120 quarters."),
    ("CON-V08", "2 chains cover all 120 quarters."),
    ("CON-V16", "Nothing covers all 120 quarters."),
  )
  tab = open_tab("/")
  tab.resize(1280, 900)
  point_at_box(tab, code, 450.0)
  click_in_place(tab, code)
  expect status(tab) == expected
  click_in_place(tab, code)
  expect tab.count(css(".reminder")) == 0 and tab.count(css(".finalist")) == 4
}

test "a box that's toggled from the keyboard keeps its place and the focus" {
  tab = open_tab("/")
  tab.resize(1280, 900)
  point_at_box(tab, "CON-V78", 450.0)
  tab.focus(box("CON-V78"))
  before = tab.bounding_box(box("CON-V78"))
  for (expected, finalists) in [
    ("Nothing covers all 120 quarters.", 0),
    ("4 chains cover all 120 quarters.", 4),
  ] {
    tab.press("space")
    wait(1s)
    after = tab.bounding_box(box("CON-V78"))
    expect status(tab) == expected and tab.count(css(".finalist")) == finalists
    expect tab.is_focused(box("CON-V78"))
    expect (after.y - before.y).abs() <= 2.0 and (after.x - before.x).abs() <= 2.0
  }
}

test "a box stays where it is, in any window, wherever the page is scrolled to" {
  set_time_limit(5m)

  (window_width, window_height) = each((360, 740), (800, 400), (1280, 900), (1920, 1400))
  var rng = random.new(window_width), dead_ends_toggled = 0
  tab = open_tab("/")
  tab.resize(window_width, window_height)

  // Each search has an edition that it can't do without.
  for (start, needed) in [
    ("/", "CON-V16"),
    ("/?joins=4&without=CON-V78", "CON-V78"),
    ("/?subject=farming&frequency=annual", "FAR-V14"),
  ] {
    for y in [10, window_height / 2, window_height - 30] {
      tab.visit(start)
      codes = tab.texts(css(".edition label b"))
      for code in [Text(needed), codes[rng.below(codes.size)]] {
        point_at_box(tab, code, F64(y))
        for _ in 0..rng.between(1, 3) {
          dead_ends = tab.count(css(".dead-end"))
          click_in_place(tab, code)
          if tab.count(css(".dead-end")) != dead_ends { dead_ends_toggled += 1 }
        }
      }
    }
  }

  expect dead_ends_toggled >= 9
}

test "the room that keeps a box in place goes with the next search, and doesn't come back" {
  tab = open_tab("/")
  tab.resize(1280, 1200)
  point_at_box(tab, "CON-V16", 1170.0)
  click_in_place(tab, "CON-V16")
  expect gap_under_dead_end(tab) > 300.0
  for frequency in ["Monthly", "Quarterly"] {
    tab.click(frequency)
    expect gap_under_dead_end(tab) < 50.0
  }
}

fn gap_under_dead_end(tab: BrowserTab) -> F64 {
  dead_end = tab.bounding_box(css(".dead-end"))
  tab.bounding_box(css("#coverage-title")).y - (dead_end.y + dead_end.height)
}
