// Repeats in lists that give only each front's opening words and each back's catchword.
import test_tabs { css }
import ./cataloger { agree, cases, open_list, order, rescans }
import ./notation { scanned }

test "a repeated leaf is set aside, and doesn't hide a skipped one" with test_tabs {
  tab = open_list(scanned("1*3 2 2 3 5 6.", :bare_backs))
  expect cases(tab) == ["Repeated leaf: set 005–006 aside", "Skipped leaf: between 008 and 009"]
  expect tab.has_text(css(".reasoning"), "The same words are on 003 and 004.")
  expect tab.texts(css(".choices button"))
    == ["Set the repeat aside", "Keep this copy instead", "No, leave it"]
  agree(tab)
  agree(tab)
  expect rescans(tab) == ["Both sides of leaf 4 of gathering 1|between 008 and 009|w4a|w5a"]
}

test "a repeated opening is set aside" with test_tabs {
  tab = open_list(scanned("1*2 2a 1b 2 3 4.", :bare_backs))
  expect cases(tab) == ["Repeated leaf: set 003–004 aside"]
  agree(tab)
  expect cases(tab) == [] and order(tab) == "001 002 005 006 007 008 009 010"
}

test "leaves with no words at all aren't repeats" with test_tabs {
  tab = open_list(scanned("1*2 2.", :bare_backs) + "\n005|a\n006|b\n007|a\n008|b")
  expect tab.is_visible("No breaks were found")
}
