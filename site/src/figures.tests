// The expected figures were worked out from the catalog's raw ones, apart from this code.
import test_tabs { css, open_tab }

with test_tabs

test "the table has a row for each period, and marks the seam" {
  tab = open_tab("/?from=1999-Q4&to=2000-Q1&chain=CON-V78.CON-V00")
  expect tab.texts(css(".figure-table td")) == [
    "1999 Q4", "6,623", "–", "CON-V78", "4,015", "× 1.6495",
    "Seam A 2000 Q1", "6,668", "–", "CON-V00", "6,668", "× 1.0000",
  ]
  expect tab.is_visible("Linked figures are in million crowns at 2000 prices.")
}

test "the table sorts by a figure's value" {
  tab = open_tab("/")
  tab.click(css(".figure-table th button", text: "Yearly change"))
  expect tab.texts(css(".figure-table td"))[2] == "−16.0%"
}

test "the download has every quarter once" {
  tab = open_tab("/")
  tab.click("Download CSV")
  file = tab.downloads()[0]
  text = file.text()
  lines = text.lines()
  expect file.name == "construction_constant_1996-Q1_2025-Q4.csv"
  expect lines.size == 121 and lines[0] == "period,linked,unit,edition,published,rescaled_by"
  for index in 0..120 {
    expect lines[index + 1].starts_with("{1996 + index / 4}-Q{index % 4 + 1},")
  }

  expect lines[16] == "1999-Q4,11244.68,million crowns at 2020 prices,CON-V78,4015,2.80066677"

  // January, February and March were 2,194, 2,227 and 2,247.
  expect lines[17] == "2000-Q1,11321.67,million crowns at 2020 prices,CON-V00,6668,1.69791060"
}

test "the download follows the finalist that's open" {
  tab = open_tab("/")
  tab.click(css(".finalists li:nth-child(3) button"))
  tab.click("Download CSV")
  expect tab.downloads()[0].text().count("CON-V01") == 28
}

test "the source note says how each piece was made, and can be copied" {
  tab = open_tab("/?from=2005-Q1&to=2015-Q4&chain=CON-V00.CON-V08")
  note = tab.texts(css(".source-note p"))
  expect note == [
    "Construction output, quarterly, 2005 Q1 – 2015 Q4, in million crowns at 2010 prices.",
    "2005 Q1 – 2007 Q4: Construction activity survey (CON-V00, Central Statistical Bureau). "
      + "Its months are added up into quarters. "
      + "It's linked to CON-V08 over 11 quarters in 2008 Q1 – 2010 Q4, with a mismatch of 0.66%, "
      + "and rescaled × 1.3534 in all. "
      + "CON-V00 has no figure for Aug 2009, so 2009 Q3 counts as missing.",
    "2008 Q1 – 2015 Q4: Construction production (CON-V08, Statistics Ardmark).",
  ]
  tab.click("Copy source note")
  expect tab.copied() == note.join("\n") and tab.is_visible("The source note is copied.")
}
