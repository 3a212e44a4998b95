// An operator skips an opening, and then goes back and scans everything from there again.
import random
import test_tabs { css }
import ./advice { agree_to_all, queue_for, queue_of, typed_in }
import ./cataloger { agree, cases, open_list, order }
import ./likely_books {
  Foliation, Typist, expect_real_book, sound_book, with_rare_words_at_jumps, write_folios,
}
import ./notation { Habit, numbered, scanned }
import ./review { review }

test "the first attempt is set aside, after a skipped opening" with test_tabs {
  tab = open_list(scanned("1*2 2a 3b 2 3 4 5*2 6 7 8.", :bare_backs))
  expect cases(tab) == ["Repeated leaf: set 003–004 aside"]
  expect tab.has_text(css(".reasoning"), "The same words are on 005 and 008.")
  agree(tab)
  expect cases(tab) == [] and order(tab).starts_with("001 002 005 006 007 008 009")
}

test "so it is whichever words and numbers are typed, and however late it's noticed" {
  (notation, spares) =
    each(("1*2 2a 3b 2 3 4 5*2 6 7 8.", "003–004"), ("1*3 2a 3b 4 5 2 3 4 5 6.", "003–008"))

  list = scanned(notation, Habit.all[each(0..3)])
  var manuscript = typed_in(each(list, numbered(list)))
  expect queue_of(manuscript) == ["Repeated leaf: set {spares} aside"]
  expect agree_to_all(edit manuscript) == ["Repeated leaf"]
}

test "so it is wherever Sheets was typed, and however far the operator went back" {
  notation = each(
    "1a*2 2b 1 2 3 4 5*2 6 7 8.",
    "1*2 2 3 4a 5b*2 4 5 6 7 8.",
    "1*2 2 3 4a 5b*2 4 5*2 6 7 8.",
    "1*2 2 3a 4b 5*2 3 4 5*2 6 7 8.",
    "1*2 2 3 4 5a*2 6b 5*2 6 7 8.",
    "1*2 2 3a 4b 1b 2 3 4 5*2 6 7 8.",
  )

  var manuscript = typed_in(scanned(notation, Habit.all[each(0..3)]))
  expect agree_to_all(edit manuscript) == ["Repeated leaf"]
  expect review(manuscript).gatherings.map(it => it.slots.count(slot => slot.scans().size == 2))
    == [4, 4]
}

test "but one word that fits by chance doesn't make a skipped leaf a repeat" {
  list = scanned("1*3 2 4 5 6.", :bare_backs).replace("w4a", "w2a").replace("w3a", "w6a")
  expect queue_for(list) == ["Skipped leaf: between 004 and 005"]
}

test "wherever an opening is skipped, going back far enough gives the real book" (
  seed: u32,
  habit: Habit,
  foliation: Foliation?,
) {
  var rng = random.new(seed)
  var sound = sound_book(edit rng, Typist { habit })
  if foliation is some(how) and how is not :as_scanned | :at_random {
    write_folios(edit rng, edit sound, how)
  }

  // The slip is noticed after some leaf. If backs are bare, the last has no words to be a repeat
  // by.
  last = sound.size / 2 - Int(habit == :bare_backs)
  skipped = rng.below(last - 1)
  noticed = rng.between(skipped + 2, last)
  again = max(2 * skipped - rng.below(5), 0)
  pages = sound[..=2 * skipped] + sound[2 * skipped + 3..2 * noticed] + sound[again..]
  expect_real_book(with_rare_words_at_jumps(pages), sound)
}
