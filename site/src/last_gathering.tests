// A last gathering that comes up short, though no catchword fails.
import test_tabs { css }
import ./cataloger { add_scan, agree, cases, drawn, open_list, rescans }
import ./notation { scanned }

test "an opening that's skipped in the last gathering is asked about" with test_tabs {
  tab = open_list(scanned("1*2 2 3 4 5*2 6a 7b 8.", :bare_backs))
  expect cases(tab) == ["Short last gathering: in the gathering from 009 to 014"]
  expect tab.texts(css(".choices .primary")) == ["Skipped: rescan"]
  expect tab.has_text(css(".reasoning"), "The book may just end early")
  expect drawn(tab) == "009 010 011 012 013 014 absent"
  agree(tab)
  expect rescans(tab) == ["Any leaf that has no scan|in the gathering from 009 to 014||"]
  tab.click("Insert the new scans: in the gathering from 009 to 014")
  tab.type("Place in the list", "011")
  tab.click("After 011")
  add_scan(tab, "015", "", "w7a")
  add_scan(tab, "016", "w7a", "")
  tab.click("Close")
  expect rescans(tab) == [] and cases(tab) == []
}

test "a book with bare backs may just end early" with test_tabs {
  tab = open_list(scanned("1*2 2 3 4 5*2 6 7.", :bare_backs))
  expect cases(tab) == ["Short last gathering: in the gathering from 009 to 014"]
  tab.click("Nothing missing")
  expect cases(tab) == [] and rescans(tab) == []
}

test "one whose links all agree isn't asked about" with test_tabs {
  expect open_list(scanned("1*2 2 3 4 5*2 6 7.")).is_visible("No breaks were found")
}
