// Gatherings whose first leaves were skipped, so that Sheets was typed on a later one.
import test_tabs { css }
import ./cataloger { add_scan, agree, cases, open_list, rescans }
import ./notation { scanned }

test "a gathering's first leaf is counted in that gathering once it's rescanned" with test_tabs {
  tab = open_list(scanned("1*2 2 3 4 6*2 7 8 9*1 10."))
  agree(tab)
  expect rescans(tab) == ["Both sides of leaf 1 of gathering 2|between 008 and 009|w5a|w6a"]
  tab.click("Insert the new scans: between 008 and 009")
  add_scan(tab, "019", "w5a", "w5b")
  add_scan(tab, "020", "w5b", "w6a")
  tab.click("Close")
  expect cases(tab) == []
  expect tab.texts(css(".diagram .scan"))[6..12].join(" ") == "007 008 019 020 009 010"
}
