// A first gathering that's short, and whose first leaf has a number above 1.
import test_tabs { css, role }
import ./advice { agree_to_all, queue_for, queue_of, typed_in }
import ./cataloger { add_scan, agree, cases, downloaded, open_list, order, rescan_folios, rescans }
import ./notation { numbered, numbered_as_scanned, scanned, with_folios }
import ./reports { rescan_list }
import ./review { review }

const lacking_first = "2*2 3 4 5*2 6 7 8."

// The Folios of each entry, once all the advice has been taken.
fn folios_for(list: Str) -> List<Text> {
  var manuscript = typed_in(list)
  _ = agree_to_all(edit manuscript)
  rescan_list(review(manuscript)).map(entry => entry.folios)
}

test "it gets a rescan, for what comes before that number" with test_tabs {
  tab = open_list(numbered(scanned(lacking_first)))
  expect cases(tab) == ["Skipped leaf: in the gathering from 001 to 006"]
  expect tab.texts(css(".choices .primary")) == ["Skipped: rescan"]
  expect tab.has_text(css(".reasoning"), "what came before 2 may have been skipped")
  agree(tab)
  expect cases(tab) == [] and rescan_folios(tab) == ["before 2"]
  expect downloaded(tab)[1..]
    == ["Any leaf that has no scan,in the gathering from 001 to 006,,,,before 2"]
}

test "the new scans go first, and fill the gap once Sheets is moved to them" with test_tabs {
  tab = open_list(numbered(scanned(lacking_first)))
  agree(tab)
  tab.click(role(:tab, "Rescan list"))
  tab.click("Insert the new scans: in the gathering from 001 to 006")
  tab.type("Sheets, if a gathering starts here", "2")
  add_scan(tab, "015", "w1a", "w1b", folio: "1")
  add_scan(tab, "016", "w1b", "w2a")
  tab.click("Close")
  tab.click(role(:tab, "Scans"))
  tab.click("Correct 001")
  tab.type("Sheets, if a gathering starts here", "")
  tab.click("Save")
  expect order(tab).starts_with("015 016 001 002")
  expect cases(tab) == [] and rescans(tab) == []
}

test "it's still an old loss if the numbers start at 1" {
  expect queue_for(numbered_as_scanned(scanned(lacking_first)))
    == ["Lost leaf: in the gathering from 001 to 006"]
}

test "a high first number raises no case by itself" {
  expect queue_for(numbered(scanned("5*2 6 7 8."))) == []
}

test "the number may be on the back, and is given as it was typed" {
  list = with_folios(scanned(lacking_first), "- 3 4 5").replace("w2b|w3a|", "w2b|w3a||٢")
  expect folios_for(list) == ["before ٢"]
}

test "it's the first leaf of the reading order that counts, and not the first that was scanned" {
  list = numbered(scanned("3 2*2 4 5*2 6 7 8."))
  var manuscript = typed_in(list)
  expect queue_of(manuscript)
    == ["Misplaced leaf: put 003–004 first", "Skipped or lost: in the gathering from 003 to 006"]
  expect agree_to_all(edit manuscript) == ["Misplaced leaf", "Skipped leaf"]
  expect folios_for(list) == ["before 2"]
}

// The outer sheet is absent, so a catchword fails at the gathering's end too.
test "it outranks the sheets, but only in the case about the shortfall" {
  list = scanned("2*2 3 5*2 6 7 8.")
  (folios, label) = each(("2", "Skipped leaf"), ("1", "Lost sheet"), ("- 3", "Lost sheet"))
  expect queue_for(with_folios(list, folios))
    == ["Lost sheet: between 004 and 005", "{label}: in the gathering from 001 to 004"]
}

test "one that gets a rescan anyway has the same Folios" {
  list = with_folios(scanned(lacking_first), "2")
  expect queue_for(list) == ["Skipped or lost: in the gathering from 001 to 006"]
  expect folios_for(list) == ["before 2"]
}

test "a later gathering is still an old loss" {
  expect queue_for(with_folios(scanned("1*1 2 3*2 4. 6 7*1 8."), "11 12 13 14 15 16 17"))
    == ["Lost leaf: in the gathering from 005 to 010"]
}

test "a skipped first leaf is asked for before the first number, and Sheets can stay"
    with test_tabs {
  tab = open_list(with_folios(scanned("2*2 3 4 5*2 6 7 8."), "2"))
  agree(tab)
  expect cases(tab) == [] and rescan_folios(tab) == ["before 2"]
  tab.click("Insert the new scans: in the gathering from 001 to 006")
  add_scan(tab, "015", "w1a", "w1b")
  add_scan(tab, "016", "w1b", "w2a")
  tab.click("Close")
  expect order(tab).starts_with("015 016 001 002")
  expect cases(tab) == [] and rescans(tab) == []
}

test "so it is if the gathering's last leaf was skipped too" {
  var manuscript = typed_in(numbered(scanned("2*2 3 5*2 6 7 8.")))
  _ = agree_to_all(edit manuscript)
  expect rescan_list(review(manuscript)).map(it => (it.folios, it.insert_after))
    == [("before 2", none), ("between 3 and 5", "004")]
}
