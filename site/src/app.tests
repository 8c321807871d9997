import test_tabs { css, open_tab }
import ./page_helpers { heading, offered, status }

with test_tabs

test "the page opens on thirty years of construction" {
  tab = open_tab("/")
  expect heading(tab) == "Construction output, 1996 Q1 – 2025 Q4"
  expect status(tab) == "4 chains cover all 120 quarters."
  expect offered(tab) == [
    "CON-V78 → CON-V00 → CON-V08 → CON-V16",
    "CON-V78 → CON-V00 → CON-V09 → CON-V16",
    "CON-V78 → CON-V01 → CON-V08 → CON-V16",
    "CON-V78 → CON-V01 → CON-V09 → CON-V16",
  ]
  expect tab.texts(css(".finalist .badge"))
    == ["Close 0.66%", "Fair 1.45%", "Poor 2.51%", "Poor 3.03%"]
}

test "the page fits a phone, with results or without" {
  long_advice = "/?subject=retail&without=RET-V88.RET-V10.RET-C85"
  moved = "/?frequency=monthly&from=2000-01&link=year&moves=CON-V00_CON-V09_2003-01"
  for address in ["/", "/?joins=0", "/?frequency=monthly&from=2015-12", long_advice, moved] {
    tab = open_tab(address)
    tab.resize(360, 740)
    expect not tab.overflows_horizontally(css("html"))
  }
}

test "nothing that's pressed or typed at random makes the page panic" {
  set_time_limit(120s)

  open_tab("/").run_random_steps(150)
}
