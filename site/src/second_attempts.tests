// Pages that were scanned again because the operator went back, where few words show it.
import test_tabs { css }
import ./advice { agree_to_all, queue_for, queue_of, typed_in }
import ./cataloger { agree, cases, open_list, order }
import ./notation { Habit, fronts_only, numbered, scanned, with_folios }
import ./review { review }

test "the first attempt is set aside, after a skipped opening" with test_tabs {
  tab = open_list(scanned("1*2 2a 3b 2 3 4 5*2 6 7 8.", :bare_backs))
  expect cases(tab) == ["Repeated leaf: set 003–004 aside"]
  expect tab.has_text(css(".reasoning"), "The same words are on 005 and 008.")
  agree(tab)
  expect cases(tab) == [] and order(tab).starts_with("001 002 005 006 007 008 009")
}

test "so it is whichever words and numbers are typed, and however late it's noticed" {
  (notation, spares) =
    each(("1*2 2a 3b 2 3 4 5*2 6 7 8.", "003–004"), ("1*3 2a 3b 4 5 2 3 4 5 6.", "003–008"))

  list = scanned(notation, Habit.all[each(0..3)])
  var manuscript = typed_in(each(list, numbered(list)))
  expect queue_of(manuscript) == ["Repeated leaf: set {spares} aside"]
  expect agree_to_all(edit manuscript) == ["Repeated leaf"]
}

test "numbered leaves that come straight again are repeats, though their backs are blank" {
  list = each(fronts_only("1 2 3 2 3 4"), scanned("1*2 2 3 4. 3 4.", :bare_backs))
  var manuscript = typed_in(numbered(list))
  expect agree_to_all(edit manuscript) == ["Repeated leaf"]
  book = review(manuscript).book
  expect book.reading.map(leaf => leaf.first.scan.opening) == ["w1a", "w2a", "w3a", "w4a"]
  expect book.set_aside.size == 2
}

test "numbers that start again are no repeat, if the words differ" {
  expect queue_for(with_folios(fronts_only("1 2 3 4 5 6"), "1 2 3 1 2 3")) == []
}
