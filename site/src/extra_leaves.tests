// Gatherings that have more leaves than their sheets can hold, though no catchword fails.
import test_tabs { css }
import ./cataloger { agree, cases, drawn, open_list, order, rescans }
import ./notation { scanned }

test "the last two leaves were scanned twice, and the copies are set aside" with test_tabs {
  tab = open_list(scanned("1*2 2 3 4. 3 4."))
  expect cases(tab) == ["Repeated leaf: set 009–012 aside"]
  expect tab.has_text(css(".reasoning"), "The same words are on 005, 006, 007 and 008.")
  agree(tab)
  expect cases(tab) == [] and order(tab) == "001 002 003 004 005 006 007 008"
}

test "with bare backs the last scan has no words, so the count is asked about" with test_tabs {
  tab = open_list(scanned("1*2 2 3 4. 3 4.", :bare_backs))
  expect cases(tab) == ["Too many leaves: in the gathering from 001 to 012"]
  expect tab.has_text(css(".reasoning"), "Gathering 1 has 6 leaves, and 2 sheets can hold 4.")
}

test "a leaf too many is one case, which can't be an old loss" with test_tabs {
  tab = open_list(scanned("1*2 2 3 4 5 6*2 7 8 9."))
  expect cases(tab) == ["Too many leaves: in the gathering from 001 to 010"]
  expect tab.texts(css(".reasoning")) == [
    "Gathering 1 has 5 leaves, and 2 sheets can hold 4. A leaf may have been added, or scanned twice.",
  ]
  expect drawn(tab) == "001 002 003 004 005 006 007 008 009 010"
  expect tab.texts(css(".choices button")) == ["Skipped: rescan", "Nothing missing"]
  expect tab.texts(css(".choices .primary")) == ["Nothing missing"]
  agree(tab)
  tab.reload()
  expect cases(tab) == [] and tab.texts(css(".judged strong")) == ["Nothing missing"]
  tab.click("Reopen: in the gathering from 001 to 010")
  tab.click("Skipped: rescan")
  expect rescans(tab) == ["The whole gathering|in the gathering from 001 to 010||"]
}

test "if the repeat is declined, the count is asked about" with test_tabs {
  tab = open_list(scanned(each("1*2 2 3 4. 3 4.", "1*2 2 3 4. 4. 4.")))
  tab.click("No, leave it")
  expect cases(tab) == ["Too many leaves: in the gathering from 001 to 012"]
}

test "three leaves too many mean that a mark was left out" with test_tabs {
  expect open_list(scanned("1*2 2 3 4 5 6 7 8*1 9.")).is_visible("No breaks were found")
}
