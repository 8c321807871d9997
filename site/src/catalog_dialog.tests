import test_tabs { css, open_tab, wait }
import ./search { search }

test "any edition that's picked is offered as a single series" {
  for series in catalog {
    expect search(catalog, query_for(series)).any(chain => chain.codes() == [series.code])
  }
}

test "the catalog is searched by its definitions too, and plots what's picked" with test_tabs {
  tab = open_tab("/")
  tab.click("Browse the catalog")
  tab.type(css("dialog input[type=search]"), "interviews")
  wait(1s)
  expect tab.texts(css("dialog td"))[2..] == ["Monthly", "Current prices", "2002", "2019"]
  tab.click("Plot TOU-C02")
  expect tab.count(css("dialog")) == 0
  expect tab.texts(css("#results-title")) == ["Visitor spending, Jun 2010 – Dec 2019"]
  expect tab.texts(css(".ribbon li")) == ["TOU-C02"]
}

test "closing the catalog leaves the search as it was" with test_tabs {
  tab = open_tab("/?from=2004-Q2")
  tab.click("Browse the catalog")
  tab.press("escape")
  expect tab.count(css("dialog")) == 0
  expect tab.texts(css("#results-title")) == ["Construction output, 2004 Q2 – 2025 Q4"]
}
