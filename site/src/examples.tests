import test_tabs { css, open_tab }
import ./page_helpers { download, labeled, offered, open_finalist }

with test_tabs

test "each example shows what it says" {
  tab = open_tab("/")
  expect tab.texts(css(".examples [aria-pressed=true] b")) == ["Thirty years of building"]

  tab.click("A tempting shortcut")
  expect tab.texts(css(".finalist strong"))[..2] == ["1 join", "2 joins"]
  expect tab.texts(css(".finalist .badge"))[..2] == ["Poor 3.11%", "Close 0.43%"]

  // The newer edition starts in 2015, but can only take over after the quarter that it lacks.
  tab.click("The month the shops shut")
  expect tab.texts(css(".flag")) == ["A 2020 Q3"]
  expect tab.texts(css(".gap-note"))
    == ["RET-C15 has no figure for Apr 2020, so 2020 Q2 counts as missing."]

  tab.click("Editions that only touch")
  expect tab.texts(css(".dead-end li"))[0].contains("no quarter in common with CON-C04")

  tab.click("Half a century of harvests")
  expect offered(tab) == ["FAR-C75", "FAR-C75 → FAR-C05", "FAR-V75 → FAR-V97 → FAR-V14"]
}

test "an example opens on its best finalist, whichever was chosen before" {
  tab = open_tab("/")
  open_finalist(tab, "4")
  tab.click("Thirty years of building")
  expect tab.texts(css(".finalist[aria-pressed=true] .rank")) == ["1"]
}

test "an edition stays out through the examples" {
  tab = open_tab("/")
  tab.click("Use CON-V08")
  tab.click("A tempting shortcut")
  expect tab.texts(css(".examples [aria-pressed=true] b")) == ["A tempting shortcut"]
  tab.click("Thirty years of building")
  tab.reload()
  expect offered(tab)
    == ["CON-V78 → CON-V00 → CON-V09 → CON-V16", "CON-V78 → CON-V01 → CON-V09 → CON-V16"]
  expect tab.texts(css(".finalist .badge")) == ["Fair 1.45%", "Poor 3.03%"]

  // Without one of its own subject's editions, it's no longer the example.
  expect tab.count(css(".examples [aria-pressed=true]")) == 0
}

test "the method and the moves stay through the examples, which still show as current" {
  tab = open_tab("/")
  tab.type("Link by", "One period")
  tab.type("CON-V00 takes over in", "2002 Q3")
  tab.click("A tempting shortcut")
  expect tab.texts(css(".examples [aria-pressed=true] b")) == ["A tempting shortcut"]
  expect tab.value("Link by") == "period"
  open_finalist(tab, "MAN-V86 → MAN-V93 → MAN-V09")
  expect tab.texts(css(".seam-card h3"))[0] == "1993 Q1"
  expect labeled(tab, ".seam-card:first-child", ["Linked change"]) == ["−1.6%"]
  expect download(tab).row("1985-Q1").linked == "25477.64"
  tab.click("Thirty years of building")
  expect tab.texts(css(".examples [aria-pressed=true] b")) == ["Thirty years of building"]
  expect tab.texts(css(".seam-card h3"))[0] == "2002 Q3"
}

test "an example is current by the overlap that's shown, and goes back to the starting one" {
  tab = open_tab("/?subject=farming&basis=either&from=1975-Q1")
  tab.type("Least overlap", "8 quarters")
  tab.click("Annual")
  expect tab.texts(css(".examples [aria-pressed=true] b")) == ["Half a century of harvests"]
  tab.click("Half a century of harvests")
  tab.click("Quarterly")
  expect tab.value("Least overlap") == "4"

  tab.click("Thirty years of building")
  tab.type("Least overlap", "8 quarters")
  expect tab.count(css(".examples [aria-pressed=true]")) == 0
}
