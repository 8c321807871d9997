import test_tabs { css, open_tab, wait }
import ./page_helpers { heading }
import ./search { search }

test "any edition that's picked is offered as a single series" {
  for series in catalog {
    for left_out in [List<Text>(), catalog.map(it => it.code)] {
      expect search(catalog, query_for(series, left_out))
        .any(chain => chain.codes() == [series.code])
    }
  }
}

test "the catalog is searched by its definitions too, and plots what's picked" with test_tabs {
  tab = open_tab("/")
  tab.click("Browse the catalog")
  tab.type(css("dialog input[type=search]"), "interviews")
  wait(1s)
  expect tab.texts(css("dialog td"))[2..] == ["Monthly", "Current prices", "2002", "2019"]
  tab.click("Plot TOU-C02")
  expect tab.count(css("dialog")) == 0
  expect heading(tab) == "Visitor spending, Jun 2010 – Dec 2019"
  expect tab.texts(css(".ribbon li")) == ["TOU-C02"]
}

test "closing the catalog leaves the search as it was" with test_tabs {
  tab = open_tab("/?from=2004-Q2")
  tab.click("Browse the catalog")
  tab.press("escape")
  expect tab.count(css("dialog")) == 0
  expect heading(tab) == "Construction output, 2004 Q2 – 2025 Q4"
}

test "a pick only brings back the edition that's picked, and says so" with test_tabs {
  tab = open_tab("/")
  tab.click("Use CON-V08")
  tab.click("Use CON-V01")
  tab.click("Browse the catalog")
  tab.click("Plot CON-V16")
  expect not tab.is_checked("Use CON-V08") and not tab.is_checked("Use CON-V01")
  expect tab.count(css(".toast")) == 0

  tab.click("Browse the catalog")
  tab.click("Plot CON-V08")
  expect tab.texts(css(".ribbon li")) == ["CON-V08"]
  expect tab.is_checked("Use CON-V08") and not tab.is_checked("Use CON-V01")
  expect tab.is_visible("CON-V08 was brought back.")

  tab.back()
  expect not tab.is_checked("Use CON-V08") and not tab.is_checked("Use CON-V01")
}

test "a pick goes back to the starting overlap" with test_tabs {
  tab = open_tab("/?overlap=8")
  tab.click("Browse the catalog")
  tab.click("Plot CON-V12")
  tab.click("Quarterly")
  expect tab.value("Least overlap") == "4"
}
