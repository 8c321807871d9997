import test_tabs { BrowserTab, css, open_tab }
import ./page_helpers { open_finalist }

with test_tabs

fn reminders(tab: BrowserTab) -> List<Text> { tab.texts(css(".reminder span")) }

test "the line only shows on the subject of an unticked edition" {
  tab = open_tab("/")
  expect tab.count(css(".reminder")) == 0
  tab.click("Use CON-V08")
  tab.click("A tempting shortcut")
  expect tab.count(css(".reminder")) == 0
  tab.click("Thirty years of building")
  tab.reload()
  expect reminders(tab) == ["You've left out CON-V08."]
  expect tab.count(css(".reminder + .finalists .finalist")) == 2
}

test "the line follows a pick from the catalog, and Back" {
  tab = open_tab("/")
  tab.click("Use CON-V08")
  tab.click("Use CON-V01")
  for code in ["CON-V16", "CON-V08"] {
    tab.click("Browse the catalog")
    tab.click("Plot {code}")
  }

  expect reminders(tab) == ["You've left out CON-V01."]
  tab.back()
  expect reminders(tab) == ["You've left out CON-V08 and CON-V01."]
}

test "at a dead end, neither the line's button nor a suggestion ticks another subject's edition" {
  tab = open_tab("/")
  tab.click("A tempting shortcut")
  tab.click("Use MAN-V86")
  tab.click("Thirty years of building")
  tab.click("Use CON-V78")
  expect reminders(tab) == ["You've left out CON-V78."]
  expect tab.is_visible(css(".reminder + .dead-end"))

  tab.click(each("Tick it again", "Bring back CON-V78"))
  expect tab.count(css(".finalist")) == 4 and tab.count(css(".reminder")) == 0
  tab.type("Subject", "Manufacturing output")
  expect not tab.is_checked("Use MAN-V86") and reminders(tab) == ["You've left out MAN-V86."]
}

test "the line names each edition once, on either price basis, and nothing that isn't one" {
  tab = open_tab("/?without=CON-C80.CON-V08.CON-V08.CON-V99.RET-V88")
  expect reminders(tab) == ["You've left out CON-V08 and CON-C80."]
  tab.click("Tick them again")
  expect tab.is_checked("Use CON-V08") and tab.is_checked("Use CON-C80")
  expect tab.count(css(".reminder")) == 0
}

test "the line's button keeps the open finalist, moves the focus and is one step for Back" {
  tab = open_tab("/?without=CON-V08.CON-V00")
  open_finalist(tab, "1")
  tab.click("Tick them again")
  expect tab.texts(css(".finalist[aria-pressed=true] .rank")) == ["4"]
  expect tab.is_focused(css("#results-title"))
  tab.back()
  expect reminders(tab) == ["You've left out CON-V00 and CON-V08."]
}
