import test_tabs { css, role, wait }
import ./advice { agree_to_all, queue_for, queue_of, scans_in, typed_in }
import ./cataloger { add_scan, agree, cases, open_list, rescan_folios, rescans }
import ./notation { fronts_only, misspelled, numbered, scanned, with_folios }
import ./review { review }

test "a jump inside a leaf is a skipped opening, until it's inserted" with test_tabs {
  tab = open_list(numbered(scanned("1 2a 3b 4.", :bare_backs)))
  expect cases(tab) == ["Skipped opening: between 003 and 004"]
  expect tab.texts(css(".choices button")) == ["Skipped: rescan", "Nothing missing"]
  expect tab.has_text(
    css(".reasoning"),
    "No catchword can check that 004 is the back of 003. The folio numbers jump between 2 and 4",
  )
  agree(tab)
  expect rescan_folios(tab) == ["between 2 and 4"]
  tab.click("Insert the new scans: between 003 and 004")
  add_scan(tab, "007", "", "w3a")
  add_scan(tab, "008", "w3a", "", folio: "3")
  tab.click("Close")
  expect rescans(tab) == [] and cases(tab) == []
}

test "a jump between leaves is a rescan, which can be judged an old loss" with test_tabs {
  tab = open_list(numbered(fronts_only("1 2 4 5")))
  expect cases(tab) == ["Skipped leaf: between 004 and 005"]
  expect tab.texts(css(".choices .primary")) == ["Skipped: rescan"]
  agree(tab)
  expect rescans(tab) == ["Any leaf that has no scan|between 004 and 005||w4a"]
  expect rescan_folios(tab) == ["between 2 and 4"]
  tab.click(role(:tab, "Breaks"))
  tab.click("Reopen: between 004 and 005")
  tab.click("Old loss")
  tab.reload()
  expect cases(tab) == [] and tab.texts(css(".judged strong")) == ["Old loss"]
}

test "if every link could be checked, a number was passed over" with test_tabs {
  tab = open_list(with_folios(scanned("1*2 2 3 4."), "1 2 4 5"))
  expect cases(tab) == ["Number passed over: between 004 and 005"]
  expect tab.texts(css(".choices .primary")) == ["Nothing missing"]
  expect tab.has_text(css(".reasoning"), "The folio numbers jump between 2 and 4.")
}

test "a number that comes twice isn't a jump, and nor are leaves that have none" {
  expect queue_for(with_folios(scanned("1*2 2 3 4."), each("1 2 2 3", "1 - - 4"))) == []
}

test "a jump goes at the last link between the numbered scans that can't be checked" {
  sparse = with_folios(scanned("1 2. 3 4 5."), "1 - - 5 6")
  expect queue_for(sparse) == ["Skipped leaf: between 004 and 005"]
  expect queue_for(sparse.replace("w3a|w3b", "w3a|")) == ["Skipped opening: between 005 and 006"]
  expect queue_for(sparse.replace("w4a|w4b", "w4a|")) == ["Skipped leaf: between 004 and 005"]

  on_backs = "1|a|one\n2|b||two||1\n3|a|two\n4|b||||3"
  expect queue_for(on_backs) == ["Skipped opening: between 3 and 4"]
  expect queue_for(on_backs.replace("two\n4|b|", "two|x\n4|b|x"))
    == ["Number passed over: between 2 and 3"]
}

test "neither a spelling slip nor a side with no scan stands for a jump" {
  expect queue_for(misspelled(with_folios(scanned("1 2 3."), "1 3 4"), "w2a"))
    == ["Spelling: between 002 and 003", "Number passed over: between 002 and 003"]
  expect queue_for(numbered(scanned("1 2a 4 5.")))
    == ["Skipped side: the back of 003", "Skipped leaf: between 003 and 004"]
}

test "a skipped opening that a mark shows too is one case" {
  expect queue_for(numbered(scanned("1*2 2 3 4a 5b*2 6 7 8.", :bare_backs)))
    == ["Skipped opening: between 007 and 008"]
}

test "the verdict lapses while the jump is gone" {
  list = each(scanned("1 2 3."), scanned("1 2 3.", :bare_backs), fronts_only("1 2 3"))
  var manuscript = typed_in(with_folios(list, "1 2 4"))
  expect agree_to_all(edit manuscript).size == 1
  manuscript.scans = scans_in(with_folios(list, each("1 2 3", "1 2")))
  expect review(manuscript).in_force == [] and queue_of(manuscript) == []
  manuscript.scans = scans_in(with_folios(list, "1 2 5"))
  expect review(manuscript).in_force.size == 1 and queue_of(manuscript) == []
}

test "a jump that a repair would take away waits for it" {
  expect queue_for(with_folios(scanned("1 2. 4 5 3 6."), "1 - 4 - - 6"))
    == ["Misplaced leaf: put 009–010 after 003–004"]
}

test "a jump and a spelling slip at one link can both be sent for rescanning" with test_tabs {
  tab = open_list(misspelled(with_folios(scanned("1 2 3."), "1 3 4"), "w2a"))
  for _ in 0..2 {
    tab.click("Skipped: rescan")
    wait(1s)
  }

  expect rescan_folios(tab) == ["between 1 and 3", "between 1 and 3"]
}
