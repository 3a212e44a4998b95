// Leaves that were skipped, and then scanned at the end of the job.
import test_tabs { css, open_tab, role }
import ./cataloger { add_scan, agree, cases, open_list, order, rescans }
import ./notation { scanned }

test "a leaf that's added after the colophon is moved into its judged gap" with test_tabs {
  tab = open_tab("/")
  for _ in 0..8 { agree(tab) }

  tab.click(role(:tab, "Scans"))
  tab.click("Add scans")
  add_scan(tab, "059", "فلما سمع", "زيد")
  add_scan(tab, "060", "زيد قال", "ثم")
  tab.click("Close")
  expect cases(tab) == ["Misplaced leaf: put 059–060 after 003–004"]
  agree(tab)
  expect cases(tab) == [] and not tab.texts(css(".judged small")).has("between 004 and 005")
  expect order(tab).contains("004 059 060 005") and order(tab).ends_with("058")
  expect rescans(tab).map(entry => Text(entry.split('|').list()[1])) == ["between 049 and 050"]
}

test "so is one that's followed by a blank leaf, which leaves no break open" with test_tabs {
  tab = open_list(scanned("1*2 3 4."))
  agree(tab)
  tab.click(role(:tab, "Scans"))
  tab.click("Add scans")
  for (name, opening, catchword) in [
    ("007", "w2a", ""), ("008", "", "w3a"), ("009", "", ""), ("010", "", ""),
  ] {
    add_scan(tab, name, opening, catchword)
  }

  tab.click("Close")
  expect cases(tab) == ["Misplaced leaf: put 007–008 after 001–002"]
}

test "two leaves at the end are both moved, and no verdict is proposed first" with test_tabs {
  tab = open_list(scanned("1*4 3 4 6 7 8. 5 2"))
  moves: List<Text> = [
    "Misplaced leaf: put 015–016 after 001–002",
    "Misplaced leaf: put 013–014 after 005–006",
  ]
  expect cases(tab) == moves
  agree(tab)
  expect cases(tab) == moves[1..]
  agree(tab)
  expect cases(tab) == [] and rescans(tab) == []
  expect order(tab) == "001 002 015 016 003 004 005 006 013 014 007 008 009 010 011 012"
}
