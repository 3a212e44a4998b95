// Leaves that were scanned from the wrong end, each back first.
import random
import test_tabs { css }
import ./advice { agree_to_all, book_of, order_of, paired, queue_for, rule, typed_in }
import ./book { Book }
import ./cataloger { agree, cases, open_list, order, rescans }
import ./likely_books {
  Foliation, Typist, manuscript_of, real_order, sound_book, true_page, with_rare_words_at_jumps,
  write_folios,
}
import ./manuscript { finding_of }
import ./notation { Habit, numbered, scanned }

const four_backwards = "1*3 5b 5a 4b 4a 3b 3a 2b 2a 6."

test "a run that was scanned backwards is put right in one case" with test_tabs {
  tab = open_list(numbered(scanned(four_backwards, :backs_only)))
  expect cases(tab) == ["Scanned backwards: turn 003–010 over, last leaf first"]
  expect tab.texts(css(".choices button")) == ["Turn them over", "No, leave it"]
  agree(tab)
  expect cases(tab) == [] and rescans(tab) == []
  expect order(tab) == "001 002 010 009 008 007 006 005 004 003 011 012"
}

test "so it is whichever words and numbers are typed, and two leaves are enough" {
  (notation, expected) = each(
    (four_backwards, "001 002 010 009 008 007 006 005 004 003 011 012"),
    ("1*3 2 4b 4a 3b 3a 5 6.", "001 002 003 004 008 007 006 005 009 010 011 012"),
  )

  list = scanned(notation, Habit.all[each(0..3)])
  var manuscript = typed_in(each(list, numbered(list)))
  met = agree_to_all(edit manuscript)
  expect order_of(manuscript) == expected and met == ["Scanned backwards"]
}

test "work that was saved while such a run was torn apart opens, and can be put right" {
  var manuscript = typed_in(scanned(four_backwards, :backs_only))
  torn = Repair { fault: :misplaced, steps: [:move("004", "004", "010")] }
  rule(edit manuscript, :accepted(torn))
  _ = agree_to_all(edit manuscript)
  expect order_of(manuscript) == "001 002 010 009 008 007 006 005 004 003 011 012"
}

test "leaves between two missing sides weren't scanned backwards" {
  expect queue_for(scanned("1*3 2 3b 4 5a 6.", each(Habit.backs_only, :bare_backs)))
    == ["Skipped side: the front of 005", "Skipped side: the back of 008"]
}

test "two leaves are put right with no catchword between them, if the first leads on" {
  list = scanned("1*3 2 4b 4a 3b. 3a 5 6.", each(Habit.backs_only, :bare_backs))
  var manuscript = typed_in(list)
  _ = agree_to_all(edit manuscript)
  expect order_of(manuscript) == "001 002 003 004 008 007 006 005 009 010 011 012"
}

test "sides that are typed a and b are only a run if turning it mends something" {
  list = "1|a|one\n2|b|two|in\n3|a|in|then\n4|b|in\n5|a|then|in\n6|b|then\n7|a|said"
  expect find_backward_runs(book_of(list).reading) == []
}

test "a run stays whole with another slip in it" {
  habit = each(Habit.backs_only, :bare_backs)
  whole = "001 002 | 003 004 | 005 006 | 007 008 | 009 010 | 011 012"
  expect paired(scanned("1 6b 6a 5b 5a 3b 3a 2b 2a 7.", habit)) == whole
  expect paired(scanned(four_backwards, habit).replace("|w5a|\n", "|xx|\n")) == whole
  expect paired(scanned("1 4b 4a 3b 3a 2b 5 6.", habit))
    == "001 002 | 003 004 | 005 006 | 007 | 008 009 | 010 011"
}

test "however common the words, each front stays with its own back" (seed: u32, typist: Typist) {
  var rng = random.new(seed)
  sound = sound_book(edit rng, typist)
  first = rng.below(sound.size / 2 - 1)
  (start, end) = (2 * first, 2 * rng.between(first + 2, sound.size / 2))
  pages = sound[..start] + sound[start..end].reversed() + sound[end..]

  // The catchwords show it if one can be checked from the far end, and fails as it was scanned.
  backs = pages[start + 2..end].filter(page => page.scan.side == :verso)
  is_shown = backs.any(back => {
    own_front = sound[back.number - 1].opens_with
    back.catchword is not none
      and sound[back.number + 1].opens_with is not none
      and own_front is not none
      and own_front != back.catchword
  })

  if not is_shown { return }
  for leaf in Book(manuscript_of(pages).scans).paired {
    [one, other] = leaf.pages().map(page => true_page(pages, page.scan.name).number)
      else panic("a side is by itself")
    expect one / 2 == other / 2
  }
}

test "whichever leaves are scanned backwards, the advice gives the real book and no verdicts" (
  seed: u32,
  habit: Habit,
  foliation: Foliation?,
) {
  var rng = random.new(seed)
  var sound = sound_book(edit rng, Typist { habit })
  if foliation is some(how) and how is not :as_scanned | :at_random {
    write_folios(edit rng, edit sound, how)
  }

  first = rng.below(sound.size / 2 - 1)
  (start, end) = (2 * first, 2 * rng.between(first + 2, sound.size / 2))
  pages = with_rare_words_at_jumps(sound[..start] + sound[start..end].reversed() + sound[end..])
  var manuscript = manuscript_of(pages)
  _ = agree_to_all(edit manuscript)
  expect real_order(pages, manuscript) == sound.map(page => page.number)
  expect manuscript.judgments.all(judgment => finding_of(judgment) is none)
}
