// Two leaves that were turned at once, where one gathering ends and the next starts.
import test_tabs { css }
import ./cataloger { add_scan, agree, cases, drawn, open_list, rescans }
import ./notation { scanned }

test "an opening that's skipped between two gatherings is one case" with test_tabs {
  tab = open_list(scanned("1*2 2 3 4a 5b*2 6 7 8."))
  expect cases(tab) == ["Skipped opening: between 007 and 008"]
  expect tab.texts(css("figcaption")) == ["Gathering 1, of 2 sheets", "Gathering 2, of 2 sheets"]
  expect drawn(tab) == "001 002 003 004 005 006 007 ? ? 008 009 010 011 012 013 014"
  expect tab.texts(css(".diagram .current .number")) == ["4", "1"]
  agree(tab)
  expect rescans(tab)
    == ["The back of 007, the front of 008, and anything between|between 007 and 008|w4b|w5b"]
  tab.click("Insert the new scans: between 007 and 008")
  add_scan(tab, "015", "w4b", "w5a")
  add_scan(tab, "016", "w5a", "w5b")
  tab.click("Close")
  expect rescans(tab) == [] and cases(tab) == []
}

test "with bare backs, the mark on a side b shows where it was skipped" with test_tabs {
  tab = open_list(scanned("1*2 2 3 4a 5b*2 6 7 8.", :bare_backs))
  expect cases(tab) == ["Skipped opening: between 007 and 008"]
  expect tab.has_text(
    css(".reasoning"),
    "A gathering starts at 008, which should be the back of 007.",
  )
  tab.click("Nothing missing")
  expect cases(tab) == ["Skipped or lost: in the gathering from 001 to 006"]
  tab.click("Reopen: between 007 and 008")
  expect cases(tab) == ["Skipped opening: between 007 and 008"]
}
