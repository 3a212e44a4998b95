import test_tabs { BrowserTab, css, open_tab, role, wait }
import ./cataloger { downloaded, follow_advice }

with test_tabs

test "until it's judged, the reading order is the order of scanning, and says so" {
  tab = open_tab("/")
  tab.click(role(:tab, "Reading order"))
  expect tab.texts(css(".tally")) == ["58 scans: 58 in the reading order, and 0 set aside."]
  expect tab.is_visible("This may still change, with 8 cases left to judge.")
  tab.click(role(:tab, "Rescan list"))
  expect tab.is_disabled("Download")
}

test "following the advice gives the sample's true reading order" {
  tab = open_tab("/")
  _ = follow_advice(tab)
  expect tab.is_visible("Every break has been judged")
  expect tab.has_text(css(".finished"), "could check 55 of the 55 links")
  expect tab.texts(css(".collation .tone-loss .number")) == ["2", "7"]
  expect tab.texts(css(".collation .tone-rescan .number")) == ["3", "3", "4"]
  tab.click("See the reading order")
  expect tab.texts(css(".tally")) == ["58 scans: 56 in the reading order, and 2 set aside."]
  expect tab.count(css(".alert")) == 0
  expect tab.texts(css(".order .script"))[..2] == ["بسم الله الرحمن الرحيم", "قَالَ"]
  expect tab.texts(css(".aside bdi:not(.script)")) == ["011", "Repeated leaf.", "", "012", "", ""]

  lines = downloaded(tab)
  expect lines[1..].map(line => line.split(',').list()[1].to_int() else 0) == [
    1, 2, 3, 4, 5, 6, 7, 8, 9, 10, 13, 14, 15, 16, 17, 18, 19, 20, 22, 21, 23, 24, 25, 26, 27, 28,
    29, 30, 31, 32, 35, 36, 37, 38, 33, 34, 39, 40, 41, 42, 43, 44, 45, 46, 47, 48, 49, 50, 51, 52,
    53, 54, 55, 56, 57, 58, 11, 12,
  ]

  expect lines[4] == "2b,004,كان بأرض دستاوند,فَلَمَّا,Pages to rescan follow.,"
  expect lines[16] == "8b,018,الناس من لا مروءة,لكل,An old loss follows.,"
}

test "the rescan list has the skipped pages, and not the old losses" {
  tab = open_tab("/")
  tab.type("Note", "tight gutter")
  _ = follow_advice(tab)
  tab.click("See the rescan list")
  rows = tab.texts(css("td bdi")).chunks(6).list().map(cells => cells.join(","))
  expect rows == [
    "Both sides of leaf 3 of gathering 1,between 004 and 005,فَلَمَّا,ثُمَّ إنّ بني الشيخ,tight gutter,",
    "The back of 049, the front of 050, and anything between,between 049 and 050,ذئب,طائرا من طيور البحر,,",
  ]

  lines = downloaded(tab)
  expect lines[1] == rows[0] and lines.size == 3
}

test "a gathering in the overview goes round its own cases" {
  tab = open_tab("/")
  tab.click(role(:tab, "Rescan list"))
  for expected in [
    "between 018 and 019",
    "turn 021–022 over",
    "between 026 and 027",
    "between 018 and 019",
  ] {
    tab.click("Gathering 2: 3 cases to judge")
    expect tab.texts(css(".cases [aria-current=true] small")) == [expected]
  }
}
