import random
import test_tabs { css, role }
import ./advice {
  agree_to_all, decline_first, order_of, queue_for, queue_of, reviewed, scans_in, typed_in,
}
import ./cataloger { agree, cases, open_list, order }
import ./leaves { page_named }
import ./likely_books { Typist, expect_real_book, sound_book, write_folios }
import ./notation { Habit, fronts_only, numbered, numbered_as_scanned, scanned, with_folios }
import ./review { review }

const alike_neighbors = """
  001|a|in||
  002|b||said|
  003|a|said||
  004|b||said|
  005|a|said||
  006|b||then|
  007|a|then||
  008|b|||
  """

test "a repeat lapses once its scans are given different numbers" with test_tabs {
  tab = open_list(alike_neighbors)
  expect cases(tab) == ["Repeated leaf: set 003–004 aside"]
  agree(tab)
  tab.click(role(:tab, "Scans"))
  for (scan, folio) in [("003", "2"), ("005", "3")] {
    tab.click("Correct {scan}")
    tab.type("Folio", folio)
    tab.click("Save")
  }

  expect order(tab) == "001 002 003 004 005 006 007 008" and cases(tab) == []
  tab.click("Undo")
  expect order(tab) == "001 002 005 006 007 008"
}

test "even if the same word opens a far page that has no number" {
  list = alike_neighbors.replace("008|b||", "008|b||said") + "\n009|a|said||\n010|b|||"
  var manuscript = typed_in(list)
  expect agree_to_all(edit manuscript) == ["Repeated leaf"]
  manuscript.scans = scans_in(with_folios(list, "- 2 3"))
  expect order_of(manuscript) == "001 002 003 004 005 006 007 008 009 010"
  expect queue_of(manuscript) == []
}

test "leaves with different numbers aren't copies, whichever sides those are typed on" {
  expect queue_for(numbered_as_scanned(alike_neighbors)) == []
  back = each("x|said", "|said", "|")
  (early, late) = (each(("2", ""), ("", "2")), each(("3", ""), ("", "3")))
  list =
    "1|a|said he|||{early.0}\n2|b|{back}||{early.1}\n3|a|said he|||{late.0}\n4|b|{back}||{late.1}"
  expect queue_for(list)
    .all(case => not case.starts_with("Repeated") and not case.starts_with("Odd"))
}

test "an opening that's scanned twice is still found in a numbered book" {
  var manuscript = typed_in(numbered(scanned("1 2 3a 2b 3 4.", each(Habit.all))))
  expect agree_to_all(edit manuscript) == ["Repeated leaf"]
  expect order_of(manuscript) == "001 002 003 004 007 008 009 010"
}

test "neighbors with one number and one word are a repeat, and the earlier goes" with test_tabs {
  tab = open_list(numbered(fronts_only("1 2 2 3")))
  expect cases(tab) == ["Repeated leaf: set 003–004 aside"]
  expect tab.has_text(
    css(".reasoning"),
    "The same words are on 005, and the two leaves have the same folio number, 2.",
  )
  agree(tab)
  expect cases(tab) == [] and order(tab) == "001 002 005 006 007 008"
}

test "they're one case with more words, more copies, or the gathering's mark on them" {
  list = numbered(fronts_only("1 2 2 3"))
  expect queue_for(list.replace("w2a", "w2a and on")) == ["Repeated leaf: set 003–004 aside"]
  expect queue_for(numbered(fronts_only("1 2 2 2 3"))) == ["Repeated leaf: set 003–006 aside"]
  var manuscript = typed_in(numbered(fronts_only("1*1 2 3*1 3 4")))
  expect agree_to_all(edit manuscript) == ["Repeated leaf"]
}

test "they are in a full gathering too, whose skipped leaf then shows" {
  var manuscript = typed_in(numbered(fronts_only("1*2 2 2 4")))
  expect agree_to_all(edit manuscript) == ["Repeated leaf", "Skipped leaf"]
  expect queue_for(numbered(scanned("1*2. 2. 2. 3.")))[0] == "Repeated leaf: set 005–006 aside"
}

test "they aren't with no number, with no words, with other words, or if they aren't neighbors" {
  expect queue_for(fronts_only("1 2 2 3")) == []
  expect queue_for("1|a||||2\n2|b\n3|a||||2\n4|b") == []
  expect queue_for(with_folios(fronts_only("1 2 3"), "1 1 2")) == []
  expect queue_for(numbered(fronts_only("1 2 3 2 4"))) == []
}

test "such a repeat lapses if either number changes" {
  var manuscript = typed_in(numbered(fronts_only("1 2 2 3")))
  _ = agree_to_all(edit manuscript)
  manuscript.scans = scans_in(with_folios(fronts_only("1 2 2 3"), each("1 2 3 4", "1 2")))
  expect order_of(manuscript) == "001 002 003 004 005 006 007 008"
}

test "one that's declined doesn't come back as the other copy" {
  var manuscript =
    typed_in(numbered(each(fronts_only("1 2 2 3"), scanned("1 2 2 3.", :bare_backs))))
  decline_first(edit manuscript)
  expect queue_of(manuscript).all(case => not case.starts_with("Repeated"))
}

test "a blank back with its own number only goes if another blank scan has that number" {
  list = "1|a|one|||1\n2|b||||1\n3|a|two|||2\n4|b||||1\n5|a|two|||2\n6|b||||2"
  expect queue_for(list) == ["Repeated leaf: set 3–4 aside"]
  expect queue_for(list.replace("4|b||||1", "4|b||||9")) == []
}

test "numbered leaves that come straight again are repeats, though their backs are blank" {
  list = each(fronts_only("1 2 3 2 3 4"), scanned("1*2 2 3 4. 3 4.", :bare_backs))
  var manuscript = typed_in(numbered(list))
  expect agree_to_all(edit manuscript) == ["Repeated leaf"]
  book = review(manuscript).book
  expect book.reading.map(leaf => leaf.first.scan.opening) == ["w1a", "w2a", "w3a", "w4a"]
  expect book.set_aside.size == 2
}

test "two scans of a run aren't both proposed as repeats" {
  list = numbered(scanned("1a 4b 5 6a 3 4 5 6a 3 4 5 6."))
    .replace("w5a|w5b", "|")
    .replace("w4b|w5a", "|w6a")
    .replace("a|w6a|", "a||")

  checked = reviewed(list)
  drawn = checked.gatherings.flat_map(it => it.slots).flat_map(slot => slot.scans())
  expect drawn.any(scan => page_named(checked.book.reading, scan).scan.opening == "w3a")
}

test "numbers that start again are no repeat, if the words differ" {
  expect queue_for(with_folios(fronts_only("1 2 3 4 5 6"), "1 2 3 1 2 3")) == []
}

test "going back over numbered leaves gives the real book, with just one word on each front" (
  seed: u32,
  is_thrice: Bool,
) {
  var rng = random.new(seed)
  var sound = sound_book(edit rng, Typist { habit: :bare_backs })
  write_folios(edit rng, edit sound, :on_fronts)
  for edit page in sound {
    (page.scan.opening, page.scan.catchword) = (Text(page.scan.opening.cut(' ').0), "")
  }

  // It may go back from a front or from a back.
  end = rng.between(2, sound.size)
  start = end - 2 * rng.between(1, end / 2)
  var pages = sound[..end].list()
  for _ in 0..=Int(is_thrice) { pages.extend(sound[start..end]) }

  expect_real_book(pages + sound[end..], sound)
}
