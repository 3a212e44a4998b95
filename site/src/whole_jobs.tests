// Jobs on the page in which several rules meet.
import test_tabs { BrowserTab, css, open_tab, role, wait }
import ./cataloger { agree, cases, drawn, open_list, order, rescan_folios, rescans }
import ./notation { numbered, scanned, with_folios }

with test_tabs

fn rename(tab: BrowserTab, scan: Str, name: Str) {
  tab.click(role(:tab, "Scans"))
  tab.click("Correct {scan}")
  tab.type("Scan", name)
  tab.click("Save")
  wait(1s)
}

test "a chart inside a run that was scanned backwards still follows its leaf" {
  tab = open_list(scanned("1*2 3b 3a x 2b 2a 4.", :backs_only))
  expect cases(tab) == ["Scanned backwards: turn 003–007 over, last leaf first"]
  agree(tab)
  expect cases(tab) == [] and order(tab) == "001 002 007 006 004 003 005 008 009"
}

test "the judgment on such a run outlasts a new name and a reload, and can be reopened" {
  tab = open_list(scanned("1*2 3b 3a 2b 2a 4.", :backs_only))
  agree(tab)
  rename(tab, "004", "z")
  tab.reload()
  expect cases(tab) == [] and order(tab) == "001 002 006 005 z 003 007 008"
  tab.click(role(:tab, "Breaks"))
  tab.click("Reopen: turn 003–006 over, last leaf first")
  expect cases(tab) == ["Scanned backwards: turn 003–006 over, last leaf first"]
  expect order(tab) == "001 002 003 z 005 006 007 008"
}

test "a copy that's kept instead starts the gathering, though Sheets is on the other" {
  tab = open_list(scanned("1*2 2 3 4 5*2 5 6 7 8."))
  tab.click("Keep this copy instead")
  expect cases(tab) == []
  expect tab.texts(css("figcaption")) == ["Gathering 1, of 2 sheets", "Gathering 2, of 2 sheets"]
  expect drawn(tab) == "001 002 003 004 005 006 007 008 011 012 013 014 015 016 017 018"
}

test "the entry for a missing back has its note and its folios, and follows a new name" {
  tab = open_list(with_folios(scanned("1*2 2a 3b 3 4.", :backs_only), "١ ٢ ٣ ٤"))
  expect cases(tab).size == 1
  tab.type("Note", "stuck")
  tab.click("Skipped: rescan")
  expect rescans(tab) == ["The back of 003|after 003||"] and tab.is_visible("stuck")
  expect rescan_folios(tab) == ["between ٢ and ٣"]
  rename(tab, "003", "z")
  expect rescans(tab) == ["The back of z|after z||"]
}

test "a first attempt has no other copy to keep, and is a gap if it's left" {
  tab = open_list(scanned("1*2 2a 3b 2 3 4.", :backs_only))
  expect cases(tab) == ["Repeated leaf: set 003–004 aside"]
  expect tab.texts(css(".choices button")) == ["Set the repeat aside", "No, leave it"]
  tab.click("No, leave it")
  wait(1s)
  expect cases(tab) == ["Skipped or lost: between 004 and 005"]
  agree(tab)
  expect rescans(tab).size == 1 and order(tab) == "001 002 003 004 005 006 007 008 009 010"
}

test "a leaf that's moved to the start goes after the front cover, and joins the gathering" {
  tab = open_list(numbered(scanned("x 2*2 3 4. x 1")))
  expect cases(tab) == ["Misplaced leaf: put 009–010 first"]
  agree(tab)
  expect cases(tab) == [] and tab.texts(css("figcaption")) == ["Gathering 1, of 2 sheets"]
  expect drawn(tab) == "009 010 002 003 004 005 006 007"
  expect order(tab) == "001 009 010 002 003 004 005 006 007 008"
}

test "a backward run, a first attempt and a skipped leaf in one book are three cases" {
  notation = "1*2 3b 3a 2b 2a 4 5*2 6a 7b 6 7 8 9*2 11 12."
  tab = open_list(numbered(scanned(notation, :backs_only)))
  expect cases(tab) == [
    "Scanned backwards: turn 003–006 over, last leaf first",
    "Repeated leaf: set 011–012 aside",
    "Skipped leaf: between 020 and 021",
  ]

  for _ in 0..3 { agree(tab) }

  expect cases(tab) == []
  expect order(tab)
    == "001 002 006 005 004 003 007 008 009 010 013 014 015 016 017 018 019 020 021 022 023 024"
  expect rescans(tab) == ["Both sides of leaf 2 of gathering 3|between 020 and 021|w10a|w11a"]
  expect rescan_folios(tab) == ["between 9 and 11"]
}

const booklet = """
  Scan|Side|Opening words|Catchword|Sheets
  001|a|In the name|and|2
  002|b|and the king|said
  003|a|said the lion|then
  004|b|then the ox|when
  005|a|said the lion|then
  006|b|then the ox|when
  007|a|so the jackal|until
  008|b|until the end
  """

test "the booklet in README.md goes as it says" {
  tab = open_tab("/")
  tab.click("Check your own list")
  tab.paste("List of scans", booklet)
  tab.click("Check 8 scans")
  wait(1s)
  expect cases(tab) == ["Repeated leaf: set 005–006 aside"]
  tab.click("Set the repeat aside")
  wait(1s)
  expect cases(tab) == ["Skipped leaf: between 004 and 007"]
  tab.click("Skipped: rescan")
  expect cases(tab) == [] and order(tab) == "001 002 003 004 007 008"
  expect rescans(tab)
    == ["Both sides of leaf 3 of gathering 1|between 004 and 007|when|so the jackal"]
}
