// The expected figures were worked out from the catalog's raw ones, apart from this code.
import test_tabs { css, open_tab }

with test_tabs

test "each seam shows its overlap, its factor and its mismatch" {
  tab = open_tab("/")
  expect tab.texts(css(".seam-card h3")) == ["2000 Q1", "2008 Q1", "2016 Q1"]
  expect tab.texts(css(".seam-card .badge")) == ["Close 0.59%", "Close 0.66%", "Close 0.34%"]
  expect tab.texts(css(".seam-card .linking dd"))
    == ["12 quarters", "× 1.6495", "11 quarters", "× 1.3534", "12 quarters", "× 1.2546"]
  expect tab.texts(css(".seam-card .older b")) == ["CON-V78", "CON-V00", "CON-V08"]
  expect tab.texts(css(".seam-card .change"))[0] == "CON-V00: Adds repair and maintenance."
  expect tab.texts(css(".gap-note"))
    == ["CON-V00 has no figure for Aug 2009, so 2009 Q3 counts as missing."]
}

test "an overlap is drawn after rescaling" {
  tab = open_tab("/")

  // On a scale from 6,600 to 7,150, the older starts at 4,026 × 1.6495, and the newer at 6,668.
  older = tab.attribute(css(".seam-card:first-child path.older"), "d") else ""
  newer = tab.attribute(css(".seam-card:first-child path.newer"), "d") else ""
  expect older.starts_with("M4.17,92.58") and newer.starts_with("M4.17,87.64")
}

test "a single series has no seams" {
  tab = open_tab("/")
  expect tab.is_visible("The seams")
  tab.type("From year", "2016")
  expect not tab.is_visible("The seams") and tab.count(css(".flag")) == 0
}

test "a close seam can still make up a step" {
  tab = open_tab("/?subject=exports&basis=current&from=1980-Q1&chain=EXP-C75.EXP-C95")
  expect tab.texts(css(".seam-card .badge")) == ["Close 0.97%"]
  expect tab.texts(css(".growth dt")) == ["Linked change", "EXP-C75's own", "Step"]
  expect tab.texts(css(".growth dd")) == ["+1.0%", "+3.5%", "−2.5 points"]
  expect tab.texts(css(".finalist .step")) == ["Largest step −2.5 points"]
}

test "a finalist shows its largest step, if that comes to a point" {
  tab = open_tab("/")
  expect tab.count(css(".finalists li:first-child .step")) == 0
  expect tab.texts(css(".finalist .step"))
    == ["Largest step −2.3 points", "Largest step −4.3 points", "Largest step −2.5 points"]
}
