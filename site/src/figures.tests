// The expected figures were worked out from the catalog's raw ones, apart from this code.
import big { Integer }
import test_tabs { BrowserTab, css, open_tab }
import ./chain { Point }
import ./page_helpers { SavedFile, download, labeled, open_finalist }
import ./periods { Frequency }
import ./random_cases { random_linked_search }

with test_tabs

fn table_cells(tab: BrowserTab) -> List<Text> { tab.texts(css(".figure-table td")) }

// The cells under one of the table's headings, on the page of it that's shown.
fn column(tab: BrowserTab, title: Str) -> List<Text> {
  at = tab.texts(css(".figure-table th")).find(title) else panic("the table has no {title}")
  tab.texts(css(".figure-table td:nth-child({at + 1})"))
}

fn note(tab: BrowserTab) -> List<Text> { tab.texts(css(".source-note p")) }

test "the table has a row for each period, and marks the seam" {
  tab = open_tab("/?from=1999-Q4&to=2000-Q1&chain=CON-V78.CON-V00")
  expect table_cells(tab) == [
    "1999 Q4", "6,623", "–", "–", "CON-V78", "4,015", "× 1.6495",
    "Seam A 2000 Q1", "6,668", "+0.7%", "–", "CON-V00", "6,668", "× 1.0000",
  ]
  expect tab.is_visible("Linked figures are in million crowns at 2000 prices.")
}

test "the table sorts by a figure's value" {
  tab = open_tab("/")
  tab.click(css(".figure-table th button", text: "Yearly change"))
  expect column(tab, "Yearly change")[0] == "−16.0%"
}

test "changes on the period before sort as they're shown, and yearly ones before they're rounded" {
  tab = open_tab("/")
  tab.type("From year", "2017")
  tab.type("To year", "2019")
  tab.click(css(".figure-table th button", text: "On period before"))
  (periods, changes) = (column(tab, "Period"), column(tab, "On period before"))
  expect periods[..3] == ["2018 Q4", "2019 Q4", "2019 Q1"]
  expect changes[..3] == ["−2.5%", "−2.3%", "−1.1%"]
  expect periods[6..9] == ["2017 Q3", "2018 Q3", "2019 Q2"]
  expect changes[6..9] == ["+2.7%", "+2.7%", "+2.7%"]

  // The later of these rose by 1.69%, and the earlier by 1.74%.
  tab.visit("/?from=2016-Q1")
  tab.click(css(".figure-table th button", text: "Yearly change"))
  tab.click("Next page")
  expect column(tab, "Period")[1..3] == ["2025 Q4", "2019 Q2"]
  expect column(tab, "Yearly change")[1..3] == ["+1.7%", "+1.7%"]
}

test "the download has every quarter once" {
  SavedFile { name, lines, .. } = download(open_tab("/"))
  expect name == "construction_constant_1996-Q1_2025-Q4.csv"
  expect lines.size == 121
    and lines[0] == "period,linked,unit,edition,published,rescaled_by,change,seam,lowest,highest"
  for index in 0..120 {
    expect lines[index + 1].starts_with("{1996 + index / 4}-Q{index % 4 + 1},")
  }

  expect lines[16]
    == "1999-Q4,11244.68,million crowns at 2020 prices,CON-V78,4015,2.80066677,-1.81,,10611.89,12314.59"

  // January, February and March were 2,194, 2,227 and 2,247.
  expect lines[17]
    == "2000-Q1,11321.67,million crowns at 2020 prices,CON-V00,6668,1.69791060,0.68,A,10684.55,12348.33"
}

test "the download follows the finalist that's open" {
  tab = open_tab("/")
  open_finalist(tab, "3")
  expect download(tab).rows.count(row => row.edition == "CON-V01") == 28
}

test "the source note says how each piece was made, and can be copied" {
  tab = open_tab("/?from=2005-Q1&to=2015-Q4&chain=CON-V00.CON-V08")
  expect note(tab) == [
    "Construction output, quarterly, 2005 Q1 – 2015 Q4, in million crowns at 2010 prices.",
    "2005 Q1 – 2007 Q4: Construction activity survey (CON-V00, Central Statistical Bureau). "
      + "Its months are added up into quarters. "
      + "It overlaps CON-V08 for 11 quarters in 2008 Q1 – 2010 Q4, with a mismatch of 0.66%. "
      + "CON-V00 has no figure for Aug 2009, so 2009 Q3 counts as missing. "
      + "It's linked by the whole overlap, with a factor that rests on 2008 Q1 – 2010 Q4, "
      + "and rescaled × 1.3534 in all. "
      + "In 2008 Q1 the linked series changes by −2.9% and CON-V00 by −2.4%, "
      + "so the step is −0.5 points.",
    "2008 Q1 – 2015 Q4: Construction production (CON-V08, Statistics Ardmark).",
  ]
  tab.click("Copy source note")
  expect tab.copied() == note(tab).join("\n") and tab.is_visible("The source note is copied.")
}

test "a monthly table in current prices measures change on twelve months before" {
  tab = open_tab("/?subject=tourism&frequency=monthly&basis=current&from=2016-01&to=2017-02")
  open_finalist(tab, "TOU-C02 → TOU-C17")
  expect table_cells(tab)[..7] == ["Jan 2016", "1,408", "–", "–", "TOU-C02", "1,285", "× 1.0961"]
  tab.click(css(".figure-table th button", text: "Period"))
  expect table_cells(tab)[..21] == [
    "Feb 2017", "1,508", "+1.0%", "+3.1%", "TOU-C17", "1,508", "× 1.0000",
    "Seam A Jan 2017", "1,493", "−3.5%", "+6.0%", "TOU-C17", "1,493", "× 1.0000",
    "Dec 2016", "1,548", "−6.3%", "–", "TOU-C02", "1,412", "× 1.0961",
  ]
  expect tab.is_visible("Linked figures are in million crowns at current prices.")
}

test "a monthly download and note have every month once, and name both editions' gaps" {
  tab = open_tab("/?frequency=monthly&from=2000-01")
  SavedFile { name, lines, .. } = download(tab)
  expect name == "construction_constant_2000-01_2025-12.csv" and lines.size == 1 + 312
  for index in 0..312 {
    expect lines[index + 1].starts_with("{2000 + index / 12}-{(index % 12 + 1).zero_pad(2)},")
  }

  expect lines[77..79] == [
    "2006-05,4225.23,million crowns at 2020 prices,CON-V00,2635,1.60350354,1.07,,,",
    "2006-06,4059.55,million crowns at 2020 prices,CON-V09,4336,0.93624278,-3.92,A,,",
  ]
  expect lines[192..194] == [
    "2015-12,4390.04,million crowns at 2020 prices,CON-V09,4689,0.93624278,-4.23,,,",
    "2016-01,4566.00,million crowns at 2020 prices,CON-V16,4566,1.00000000,4.01,B,,",
  ]

  // The first link's own factor is 1.7127, so the note has to take in the second as well.
  expect note(tab) == [
    "Construction output, monthly, Jan 2000 – Dec 2025, in million crowns at 2020 prices.",
    "Jan 2000 – May 2006: Construction activity survey (CON-V00, Central Statistical Bureau). "
      + "It overlaps CON-V09 for 70 months in Jan 2005 – Dec 2010, with a mismatch of 2.46%. "
      + "CON-V00 has no figure for Aug 2009. CON-V09 has no figure for May 2006. "
      + "It's linked by the whole overlap, with a factor that rests on Jan 2005 – Dec 2010, "
      + "and rescaled × 1.6035 in all. "
      + "In Jun 2006 the linked series changes by −3.9% and CON-V00 by +2.3%, "
      + "so the step is −6.2 points.",
    "Jun 2006 – Dec 2015: Construction turnover from tax returns (CON-V09, Revenue Office). "
      + "It overlaps CON-V16 for 48 months in Jan 2016 – Dec 2019, with a mismatch of 2.31%. "
      + "It's linked by the whole overlap, with a factor that rests on Jan 2016 – Dec 2019, "
      + "and rescaled × 0.9362 in all. "
      + "In Jan 2016 the linked series changes by +4.0% and CON-V09 by +3.1%, "
      + "so the step is +0.9 points.",
    "Jan 2016 – Dec 2025: Construction output (CON-V16, Statistics Ardmark).",
  ]
}

test "an annual search in current prices takes a year with a missing month from the older edition" {
  tab = open_tab("/?subject=retail&frequency=annual&basis=current&from=2019&to=2022")

  // The quarters of 2020 were 23,139, 20,487, 21,852 and 22,622.
  expect table_cells(tab) == [
    "2019", "112,652", "–", "–", "RET-C85", "93,055", "× 1.2106",
    "2020", "106,654", "−5.3%", "−5.3%", "RET-C85", "88,100", "× 1.2106",
    "Seam A 2021", "122,448", "+14.8%", "+14.8%", "RET-C15", "122,448", "× 1.0000",
    "2022", "134,472", "+9.8%", "+9.8%", "RET-C15", "134,472", "× 1.0000",
  ]
  SavedFile { name, lines, .. } = download(tab)
  expect name == "retail_current_2019_2022.csv"
  expect lines[1..] == [
    "2019,112652.42,million crowns at current prices,RET-C85,93055,1.21060043,,,,",
    "2020,106653.90,million crowns at current prices,RET-C85,88100,1.21060043,-5.32,,,",
    "2021,122448.00,million crowns at current prices,RET-C15,122448,1.00000000,14.81,A,,",
    "2022,134472.00,million crowns at current prices,RET-C15,134472,1.00000000,9.82,,,",
  ]
  expect note(tab) == [
    "Retail sales, annual, 2019 – 2022, in million crowns at current prices.",
    "2019 – 2020: Retailers' taxable sales (RET-C85, Revenue Office). "
      + "Its quarters are added up into years. "
      + "It overlaps RET-C15 for 6 years in 2015 – 2021, with a mismatch of 0.40%. "
      + "RET-C15 has no figure for Apr 2020, so 2020 counts as missing. "
      + "It's linked by the whole overlap, with a factor that rests on 2015 – 2021, "
      + "and rescaled × 1.2106 in all. "
      + "In 2021 the linked series changes by +14.8% and RET-C85 by +14.1%, "
      + "so the step is +0.7 points.",
    "2021 – 2022: Retail turnover (RET-C15, Statistics Ardmark). "
      + "Its months are added up into years.",
  ]
}

test "with either basis, what's taken away has the prices of the finalist that's open" {
  tab = open_tab("/?subject=farming&frequency=annual&basis=either&from=1975")
  expect download(tab).name == "farming_current_1975_2025.csv"
  expect note(tab) == [
    "Farm output, annual, 1975 – 2025, in million crowns at current prices.",
    "1975 – 2025: Farm receipts (FAR-C75, Ministry of Agriculture).",
  ]

  open_finalist(tab, "3")
  SavedFile { name, lines, .. } = download(tab)
  expect name == "farming_constant_1975_2025.csv" and lines.size == 1 + 51
  expect lines[1] == "1975,12649.07,million crowns at 2020 prices,FAR-V75,3697,3.42144204,,,,"
  expect table_cells(tab)[..7] == ["1975", "12,649", "–", "–", "FAR-V75", "3,697", "× 3.4214"]
  expect note(tab)[0] == "Farm output, annual, 1975 – 2025, in million crowns at 2020 prices."
  expect tab.is_visible("Linked figures are in million crowns at 2020 prices.")
}

test "a change that falls on a half is rounded away from zero" {
  // CON-V01 rises by exactly 1.45%, which floats would round down.
  tab = open_tab("/?from=2010-Q2&to=2010-Q3&chain=CON-V01")
  expect column(tab, "On period before")[1] == "+1.5%"
  expect download(tab).lines[2].ends_with(",1.45,,4058.00,4058.00")
}

// One period's yearly change, as the table and then the readout give it.
fn yearly_changes(tab: BrowserTab, label: Str, index: Int) -> (Text, Text) {
  tab.press_in(css(".plot"), "home")
  for _ in 0..index { tab.press("right") }
  expect labeled(tab, ".readout", ["Period"]) == [label]
  in_readout = labeled(tab, ".readout", ["On a year earlier"])[0]
  loop {
    if column(tab, "Period").find(label) is some(at) {
      return (column(tab, "Yearly change")[at], in_readout)
    }

    tab.click("Next page")
  }
}

test "so is a yearly change, by any method" {
  set_time_limit(120s)

  // CON-V01 goes from 4,000 to 4,046, which is exactly 1.15%.
  method = each("Whole overlap", "One year", "One period")
  tab = open_tab("/")
  open_finalist(tab, "CON-V78 → CON-V01 → CON-V09 → CON-V16")
  tab.type("CON-V09 takes over in", "2011 Q3")
  tab.type("Link by", method)
  expect yearly_changes(tab, "2011 Q2", 61) == ("+1.2%", "+1.2%")

  // CON-V00 goes from 2,704 to 2,873, which is exactly 6.25%.
  tab.visit("/?frequency=monthly&from=2006-01&to=2010-12&chain=CON-V00.CON-V09")
  tab.type("CON-V09 takes over in", "Dec 2007")
  tab.type("Link by", method)
  expect yearly_changes(tab, "Sep 2007", 20) == ("+6.3%", "+6.3%")
}

// A linked figure as a fraction, with nothing rounded.
fn exact_figure(chain: Chain, point: Point) -> (Integer, Integer) {
  var top = Integer.from_int(point.published), bottom = Integer.from_int(1)
  for link in chain.links[point.piece..] {
    top = top.mul_int(link.base.sum(shared => Int(shared.newer)))
    bottom = bottom.mul_int(link.base.sum(shared => Int(shared.older)))
  }

  (top, bottom)
}

// The change between two linked figures as it should be shown, and whether it falls on a half.
fn exact_change(chain: Chain, earlier: Point, later: Point) -> (Text, Bool) {
  (from, to) = (exact_figure(chain, earlier), exact_figure(chain, later))
  (before, after) = (from.0.mul(to.1), to.0.mul(from.1))
  division = after.sub(before).abs().mul_int(2000).div_rem_floor(before) else panic("it's positive")
  twentieths = division.quotient.to_int() else panic("the figures are small")
  tenths = (twentieths + 1) / 2
  sign = if tenths == 0 { "" } else if after.compare(before) < 0 { "−" } else { "+" }
  ("{sign}{tenths / 10}.{tenths % 10}%", twentieths % 2 == 1 and division.remainder.is_zero())
}

test "every change in the table is the exact one, for random editions, methods and moves" {
  set_time_limit(5m)

  frequency = each(Frequency.monthly, Frequency.quarterly, Frequency.annual)
  var halves = 0, across_seams = 0
  for seed in 0..3000 {
    for chain in random_linked_search(seed, frequency).finalists {
      points = chain.points()
      for index, figure in figures(chain) {
        for (periods_back, field) in [(1, "change_key"), (frequency.per_year, "yearly_key")] {
          label = cell_text(chain, figure.row, field)
          earlier = points.get(index - periods_back) else {
            expect label == "–"
            continue
          }

          (expected, is_half) = exact_change(chain, earlier, points[index])
          expect label == expected
          if is_half { halves += 1 }
          if earlier.piece != points[index].piece { across_seams += 1 }
        }
      }
    }
  }

  expect halves >= 100 and across_seams >= 100
}

test "no column of the table is cut off on a laptop" {
  tab = open_tab("/?from=1999-Q4")
  for width in [1280, 1366, 1440, 1920] {
    tab.resize(width, 800)
    (frame, table) =
      (tab.bounding_box(css(".figure-table")), tab.bounding_box(css(".figure-table table")))
    expect table.x + table.width < frame.x + frame.width
  }
}
