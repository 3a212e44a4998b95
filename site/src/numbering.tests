import test_tabs { css }
import ./advice { agree_to_all, book_of, queue_for, typed_in }
import ./breaks { Kind }
import ./cataloger { add_scan, agree, cases, downloaded, open_list, rescan_folios, rescans }
import ./notation { misspelled, numbered, numbered_as_scanned, scanned, with_folios }

test "a sheet that the numbers jump over is a rescan, until it's inserted" with test_tabs {
  tab = open_list(numbered(scanned("1*3 2 5 6 7*2 8 9 10.")))
  expect cases(tab) == ["Skipped leaf: between 004 and 005"]
  expect tab.has_text(css(".reasoning"), "The folio numbers jump between 2 and 5")
  agree(tab)
  expect rescans(tab) == ["Both sides of leaves 3 and 4 of gathering 1|between 004 and 005|w3a|w5a"]
  expect rescan_folios(tab) == ["between 2 and 5"]
  lines = downloaded(tab)
  expect lines[0].ends_with("Note,Folios") and lines[1].ends_with("w5a,,between 2 and 5")
  tab.click("Insert the new scans: between 004 and 005")
  add_scan(tab, "017", "w3a", "w3b", folio: "3")
  add_scan(tab, "018", "w3b", "w4a")
  add_scan(tab, "019", "w4a", "w4b", folio: "4")
  add_scan(tab, "020", "w4b", "w5a")
  tab.click("Close")
  expect rescans(tab) == [] and cases(tab) == []
}

test "so is a whole gathering" with test_tabs {
  tab = open_list(numbered(scanned("1*2 2 3 4 9*2 10 11 12.")))
  expect cases(tab) == ["Skipped leaf: between 008 and 009"]
  agree(tab)
  expect rescan_folios(tab) == ["between 4 and 9"]
}

test "with no numbers, each is an old loss" {
  expect queue_for(scanned("1*3 2 5 6 7*2 8 9 10.")) == ["Lost sheet: between 004 and 005"]
  expect queue_for(scanned("1*2 2 3 4 9*2 10 11 12.")) == ["Lost gathering: between 008 and 009"]
}

test "a gap that the numbers run on over is an old loss, even with no sheets" with test_tabs {
  (notation, place, folios) =
    each(("1*2 3 4 5*2 6 7 8.", "002 and 003", "1 and 2"), ("1 2 5 6.", "004 and 005", "2 and 3"))

  tab = open_list(numbered_as_scanned(scanned(notation)))
  expect cases(tab) == ["Lost leaf: between {place}"]
  expect tab.texts(css(".choices .primary")) == ["Old loss"]
  expect tab.has_text(css(".reasoning"), "The folio numbers run on between {folios}")
}

test "numbers that run on change no other verdict" {
  expect queue_for(numbered(scanned("1*2 2 3 4.")).replace("w2b|w3a", "w2b|xx"))
    == ["Faulty catchword: between 004 and 005"]
  expect queue_for(numbered_as_scanned(scanned("1 2a 3b 4.")))
    == ["Skipped opening: between 003 and 004"]
  expect queue_for(numbered_as_scanned(scanned("1*3 2 5 6 7*1 8.")))
    == ["Lost sheet: between 004 and 005"]
}

test "the numbers say nothing past the last of them" with test_tabs {
  tab = open_list(numbered(scanned("1*2 2 3")))
  expect cases(tab) == ["Skipped leaf: after 006"]
  agree(tab)
  expect rescan_folios(tab) == ["after 3"]
}

test "a short gathering is an old loss if the numbers run on through it and into the next" {
  list = scanned("1*1 2 3*2 4. 6 7*1 8.")
  (folios, label) = each(
    ("1 2 3 4 5 6 7", "Lost leaf"),
    ("1 - - - - - 7", "Lost leaf"),
    ("- - 3 - - 6", "Lost leaf"),
    ("1 2 3 4 5", "Skipped or lost"),
    ("- - - 4 5 6", "Skipped or lost"),
    ("1 2 3 4 4 5 6", "Skipped or lost"),
  )

  expect queue_for(with_folios(list, folios)) == ["{label}: in the gathering from 005 to 010"]
}

test "but not if it's the last" {
  expect queue_for(numbered(scanned("1*1 2 3*2 4 5.", :bare_backs)))
    == ["Short last gathering: in the gathering from 005 to 010"]
}

test "every failing catchword in a jump is a rescan, even in a complete gathering" {
  list = scanned("1*2 2 3 4.").replace("w1b|w2a", "w1b|xx").replace("w3a|w3b", "w3a|yy")
  expect queue_for(with_folios(list, "1 - - 5"))
    == ["Skipped leaf: between 002 and 003", "Skipped opening: between 005 and 006"]
}

test "unless it's put down to spelling, or comes after the second numbered scan" {
  list = misspelled(with_folios(scanned("1*3 2 5 6 7*1 8."), "1 - 5"), "w2a")
  expect queue_for(list) == ["Spelling: between 002 and 003", "Skipped leaf: between 004 and 005"]
  expect queue_for(numbered(scanned("1*1 2 5*1 6.")).replace("w5a|w5b", "w5a|xx"))
    == ["Skipped leaf: between 004 and 005", "Faulty catchword: between 005 and 006"]
}

test "numbers that fall, or that only pass those of other leaves, leave the verdict to the sheets" {
  list = scanned("1*3 2 5 6 7*1 8.")
  expect queue_for(with_folios(list, each("1 2 1 2 3 4", "1 2 5 6 3 4", "1 2 2 3 4 5")))
    == ["Lost sheet: between 004 and 005"]
}

test "a repeat that's yet to be set aside doesn't make a skipped leaf an old loss" {
  var manuscript = typed_in(with_folios(scanned("1 3 4 4 5."), "1 - - - 5"))
  expect agree_to_all(edit manuscript) == ["Skipped leaf", "Repeated leaf"]
}

// The leaves are 1a 1b, 2a 2b, 3a, 4a 4b, 5b and 6a 6b. Leaf 4 is numbered on its back.
fn around(kind: Kind, from: Str, to: Str) -> Text {
  list = "1a|a\n1b|b\n2a|a||||٢\n2b|b||||9\n3a|a||||3\n4a|a\n4b|b||||4\n5b|b||||5\n6a|a\n6b|b"
  folios_around(book_of(list).reading, Break { kind, from, to })
}

test around {
  :within_leaf, "1a", "1b"     => "before ٢"
  :between_leaves, "1b", "2a"  => "before ٢"
  :within_leaf, "2a", "2b"     => "between ٢ and 3"
  :no_back, "3a", "3a"         => "between 3 and 4"
  :within_leaf, "4a", "4b"     => "between 3 and 4"
  :seen_twice, "4a", "4b"      => "between 3 and 5"
  :no_front, "5b", "5b"        => "between 4 and 5"
  :short_gathering, "2a", "4b" => "between ٢ and 5"
  :past_the_end, "6b", "6b"    => "after 5"
}
