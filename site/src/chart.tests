// The expected figures were worked out from the catalog's raw ones, apart from this code.
import test_tabs { BrowserTab, css, open_tab }
import ./page_helpers { labeled, open_finalist }

with test_tabs

fn readout(tab: BrowserTab) -> List<Text> { tab.texts(css(".readout dd")) }

fn line(tab: BrowserTab, selector: Str) -> Text { tab.attribute(css(selector), "d") else "" }

test "every seam is marked, on the chart and on each finalist" {
  tab = open_tab("/")
  expect tab.texts(css(".flag")) == ["A 2000 Q1", "B 2008 Q1", "C 2016 Q1"]
  expect tab.texts(css(".ribbon li")) == ["CON-V78", "CON-V00", "CON-V08", "CON-V16"]
  expect tab.count(css(".sparkline .stitch")) == 12

  // The tax returns begin in 2005, but May 2006 is missing, so they take over after that quarter.
  open_finalist(tab, "2")
  expect tab.texts(css(".flag")) == ["A 2000 Q1", "B 2006 Q3", "C 2016 Q1"]
}

test "the seams are marked for months and for years too" {
  tab = open_tab("/?frequency=monthly&from=2000-01")
  expect tab.texts(css(".flag")) == ["A Jun 2006", "B Jan 2016"]
  tab.press_in(css(".plot"), "end")
  expect readout(tab) == ["Dec 2025", "CON-V16", "5,662", "× 1.0000", "5,662", "+0.6%"]

  tab.visit("/?subject=farming&frequency=annual&from=1975")
  expect tab.texts(css(".flag")) == ["A 1997", "B 2014"]
  expect tab.texts(css(".seam-card .linking dd")) == ["4 years", "× 2.1737", "5 years", "× 1.5741"]
  expect tab.texts(css(".seam-card .badge")) == ["Close 0.72%", "Close 0.81%"]
  tab.press_in(css(".plot"), "end")
  expect readout(tab) == ["2025", "FAR-V14", "18,653", "× 1.0000", "18,653", "−0.7%"]
  expect tab.texts(css(".readout dt"))[2] == "Sum of 4 quarters"
}

test "seams and overlaps are drawn at their own dates" {
  tab = open_tab("/")
  area = tab.bounding_box(css(".plot"))
  year = area.width / 30.0
  seams = tab.bounding_boxes(css(".plot .seam"))
  bands = tab.bounding_boxes(css(".plot .overlap"))
  ribbon = tab.bounding_boxes(css(".ribbon li"))
  for index, years in [4.0, 12.0, 20.0] {
    expect (seams[index].x - area.x - years * year).abs() < 1.0
    expect (ribbon[index + 1].x - seams[index].x).abs() < 1.0
    expect (bands[index].x - seams[index].x).abs() < 1.0
    expect (bands[index].width - 3.0 * year).abs() < 1.0
  }
}

test "the lines are drawn from the figures that the mode names" {
  tab = open_tab("/")

  // 9,651 is 83.49% of the way down from 18,000 to 8,000, and 17,173 is 8.27%.
  expect tab.texts(css(".tick")) == ["8,000", "10,000", "12,000", "14,000", "16,000", "18,000"]
  expect line(tab, ".plot .edition-3 .used").starts_with("M0.42,83.49")
  expect line(tab, ".plot .edition-0 .used").ends_with("L99.58,8.27")
  expect line(tab, ".plot .edition-2 .used").count(",") == 32

  // On an axis from 0 to 20,000, the first is 3,446. The survey's line breaks at 2009 Q3.
  tab.click("As published")
  expect line(tab, ".plot .edition-3 .used").starts_with("M0.42,82.77")
  expect line(tab, ".plot .edition-2 .available").count("M") == 2

  // Growth starts in 1997, at 0.06% on an axis from -20% to 20%, since it reaches 12.9%.
  tab.click("Growth")
  expect tab.texts(css(".tick")) == ["−20%", "−10%", "0%", "10%", "20%"]
  expect line(tab, ".plot .edition-3 .used").starts_with("M3.75,49.85")
}

test "a finalist's small picture is of the linked figures, with its own seams" {
  tab = open_tab("/")

  // Its scale runs from 9,500 to 18,000, and its first figure is 9,651.
  expect line(tab, ".finalists li:first-child .edition-3").starts_with("M0.42,98.22")

  // The second finalist's middle seam is at 2006 Q3, after 42 of the 120 quarters.
  expect tab.attribute(css(".finalists li:nth-child(2) .stitch:nth-of-type(2)"), "x1") == "35"
}

test "the keys read each figure back, and stop at the ends" {
  tab = open_tab("/")
  tab.press_in(css(".plot"), "right")
  expect readout(tab) == ["2025 Q4", "CON-V16", "17,173", "× 1.0000", "17,173", "+1.7%"]
  tab.press("home")
  tab.press("left")
  expect readout(tab) == ["1996 Q1", "CON-V78", "3,446", "× 2.8007", "9,651", "–"]
  expect tab.texts(css(".readout dt"))[2] == "As published"
  for _ in 0..16 { tab.press("right") }
  expect readout(tab) == ["2000 Q1", "CON-V00", "6,668", "× 1.6979", "11,322", "+6.0%"]
  expect tab.texts(css(".readout dt"))[2] == "Sum of 3 months"
}

test "the pointer reads the figure under it, and a new period doesn't strand it" {
  tab = open_tab("/")
  tab.point_at(css(".plot"), tab.bounding_box(css(".plot")).width * 48.5 / 120.0, 50.0)
  expect readout(tab) == ["2008 Q1", "CON-V08", "11,053", "× 1.2546", "13,867", "−0.7%"]

  // 13,867 is 41.33% of the way down from 18,000 to 8,000.
  (area, dot) = (tab.bounding_box(css(".plot")), tab.bounding_box(css(".cursor")))
  expect (dot.x + dot.width / 2.0 - area.x - area.width * 48.5 / 120.0).abs() < 1.0
  expect (dot.y + dot.height / 2.0 - area.y - area.height * 0.4133).abs() < 1.0

  tab.type("From year", "2016")
  expect labeled(tab, ".readout", ["Period"]) == ["2016 Q1"]
}

test "growth needs more than a year" {
  tab = open_tab("/?from=2025-Q1")
  tab.click("Growth")
  expect tab.is_visible("Growth is measured on a year earlier, so ask for more than one year.")
  tab.type("From year", "2024")
  expect labeled(tab, ".readout", ["On a year earlier"]) == ["+1.7%"]
  tab.type("To year", "2024")
  expect tab.is_visible("Growth is measured on a year earlier, so ask for more than one year.")
}

test "the growth line compares with a year before, for months and for years" {
  // Each line has a point for every period after its first year.
  tab = open_tab("/?frequency=monthly&from=2023-01")
  tab.click("Growth")
  expect line(tab, ".plot .used").count(",") == 36 - 12
  tab.click("Annual")
  expect line(tab, ".plot .used").count(",") == 3 - 1
}

test "a chain is titled by its subject, and a single series by its own name" {
  tab = open_tab("/?subject=exports&basis=current&from=1980-Q1")
  expect tab.texts(css(".chart h3")) == ["Exports cleared by customs"]
  open_finalist(tab, "EXP-C75 → EXP-C95")
  expect tab.texts(css(".chart h3")) == ["Exports of goods"]
}

test "all that's drawn follows the method and a move" {
  tab = open_tab("/?link=period&moves=CON-V00_CON-V08_2009-Q2")
  expect tab.texts(css(".flag")) == ["A 2000 Q1", "B 2009 Q2", "C 2016 Q1"]
  expect tab.attribute(css(".ribbon .edition-2"), "data-tip") == "CON-V00, 2000 Q1 – 2009 Q1"
  expect tab.attribute(css(".taken.edition-1"), "aria-label") == "Used for 2009 Q2 – 2015 Q4"
  expect line(tab, ".plot .edition-2 .used").count(",") == 37
  expect line(tab, ".finalists li:first-child .edition-2").count(",") == 37

  // 9,686.78 is 83.13% of the way down from 18,000 to 8,000.
  expect line(tab, ".plot .edition-3 .used").starts_with("M0.42,83.13")
  tab.press_in(css(".plot"), "home")
  expect readout(tab) == ["1996 Q1", "CON-V78", "3,446", "× 2.8110", "9,687", "–"]
  expect tab.texts(css(".figure-table td"))[..7]
    == ["1996 Q1", "9,687", "–", "–", "CON-V78", "3,446", "× 2.8110"]
}
