import test_tabs { css, open_tab, role, wait }

with test_tabs

test "the scans are listed as they were typed, whatever has been judged" {
  tab = open_tab("/")
  tab.click(css("#case-1"))
  tab.click("Set the repeat aside")
  tab.click(role(:tab, "Scans"))
  cells = tab.texts(css("td bdi"))
  expect cells[..6] == ["001", "a", "بسم الله الرحمن الرحيم", "قَالَ", "4 sheets", ""]
  expect cells[6..12] == ["002", "b", "قال دبشليم الملك", "اضرب", "", ""]
  expect cells[60] == "011"
}

test "a search finds words whatever their vowel marks" {
  tab = open_tab("/")
  tab.click(role(:tab, "Scans"))
  tab.type(css("input[type=search]"), "دمنة")
  wait(1s)
  expect tab.texts(css("td bdi"))[..3] == ["017", "a", "قَالَ دِمْنَةُ قد سمعت"]
}
