import random
import test_tabs { css }
import ./advice { agree_to_all, decline_first, order_of, queue_for, queue_of, rule, typed_in }
import ./cataloger { agree, cases, open_list, order, rescans }
import ./manuscript { Manuscript }
import ./notation { Habit, fronts_only, numbered, numbered_as_scanned, scanned, with_folios }
import ./review { review }

test "a leaf is moved to where its number belongs" with test_tabs {
  tab = open_list(numbered(fronts_only("1 2 4 3 5")))
  expect cases(tab) == ["Misplaced leaf: put 007–008 after 003–004"]
  expect tab.has_text(css(".reasoning"), "This leaf's folio number, 3, is out of order")
  expect tab.texts(css(".diagram .current .pencil")) == ["f. 3"]
  agree(tab)
  expect cases(tab) == [] and rescans(tab) == []
  expect order(tab) == "001 002 003 004 007 008 005 006 009 010"
}

test "a book that was misbound and then numbered is put in the order of its text" with test_tabs {
  tab = open_list(numbered_as_scanned(scanned("1*3 2 4 5 3 6.")))
  expect cases(tab) == ["Misplaced leaf: put 009–010 after 003–004"]
  agree(tab)
  expect cases(tab) == []
  expect tab.texts(css(".diagram .pencil")).join(" ") == "f. 1 f. 2 f. 5 f. 3 f. 4 f. 6"
  expect order(tab) == "001 002 003 004 009 010 005 006 007 008 011 012"
}

// The words that open the leaves, once the advice has been followed.
fn words_as_advised(list: Str) -> Text {
  var manuscript = typed_in(list)
  _ = agree_to_all(edit manuscript)
  words_of(manuscript)
}

fn words_of(manuscript: Manuscript) -> Text {
  review(manuscript).book.reading
    .map(leaf => leaf.first.scan.opening)
    .join(" ")
    .replace("w", "")
    .replace("a", "")
}

test "only a whole leaf is moved, and only if no other has its number" {
  expect queue_for(numbered(fronts_only("1 3 4 2a 5"))) == ["Skipped side: the back of 007"]
  expect queue_for(numbered(fronts_only("1 3 2a 4")))[0] == "Misplaced leaf: put 003–004 after 005"
  expect queue_for(with_folios(fronts_only("1 2 3 4 5 6 7"), "1 2 3 4 1 2 3")) == []
}

test "a leaf's place is counted among those that have no number" {
  (notation, folios) = each(
    ("1 2 7 3 4 5 6 8 9 10", "1 - 7 - 4 - - - - 10"),
    ("1 3 4 5 6 7 8 9 10 2", "- - 4 - - 7 - - - 2"),
    ("1 9 2 3 4 5 6 7 8 10", "1 9 2 - - - - 7 - -"),
  )

  expect words_as_advised(with_folios(fronts_only(notation), folios)) == "1 2 3 4 5 6 7 8 9 10"
}

test "it doesn't come between two leaves that share a number" {
  expect words_as_advised(with_folios(fronts_only("1 2 3 5 6 4"), "1 2 2 4 5 3")) == "1 2 3 4 5 6"
}

test "where either of two runs could move, it's the one that no catchword holds" {
  list = numbered(scanned("1. 4 5. 2. 3. 6.", :bare_backs))
  expect words_as_advised(list) == "1 2 3 4 5 6"
}

test "a move that's declined doesn't come back, whether catchwords or numbers called for it" {
  notation = each("1 2 4 3 5.", "1 4 2 3 5.")
  var manuscript = typed_in(numbered(each(fronts_only(notation), scanned(notation))))
  decline_first(edit manuscript)
  expect queue_of(manuscript).all(case => not case.starts_with("Misplaced"))
}

test "a jump is asked about once the leaves around it are in order" {
  var manuscript = typed_in(numbered(fronts_only("1 6 5 2 3 7")))
  expect agree_to_all(edit manuscript) == ["Misplaced leaf", "Misplaced leaf", "Skipped leaf"]
}

test "a gathering starts with its first leaf, if that was caught up at the end" {
  var manuscript = typed_in(numbered(fronts_only("1*1 2 4*2 5 6 3")))
  expect agree_to_all(edit manuscript) == ["Misplaced leaf"]
}

// Leaf 4 fits both where it is and after leaf 1, with as many flaws either way.
test "numbers and catchwords don't pass a leaf back and forth" {
  list = """
    1|a|one|||1
    2|b||x
    3|a|y b|||2
    4|b||y d
    5|a|v|||3
    6|b||x
    7|a|x|||4
    8|b||y
    9|a|y d|||5
    10|b||v
    """

  var manuscript = typed_in(list)
  :accepted(last_move) = review(manuscript).queue[1].advised() else panic("leaf 5 fits a gap too")
  rule(edit manuscript, :declined(last_move))
  _ = agree_to_all(edit manuscript)
  expect order_of(manuscript) == "1 2 7 8 3 4 5 6 9 10"
}

test "however numbered leaves are shuffled, the advice is only to move them, and orders them" (
  seed: u32,
) {
  var rng = random.new(seed)
  var numbers = List.filled_by(rng.between(2, 14), at => "{at + 1}")
  in_order = numbers.join(" ")
  rng.shuffle(edit numbers)
  var manuscript = typed_in(numbered(fronts_only(numbers.join(" "))))
  expect agree_to_all(edit manuscript).all(label => label == "Misplaced leaf")
  expect words_of(manuscript) == in_order
}

test "whatever the numbers, leaves that catchwords join stay in the order of their text" (
  seed: u32,
  habit: Habit,
) {
  var rng = random.new(seed)
  var numbers = List.filled_by(rng.between(2, 10), at => "{at + 1}")
  in_order = numbers.join(" ")
  rng.shuffle(edit numbers)
  expect words_as_advised(with_folios(scanned("{in_order}.", habit), numbers.join(" "))) == in_order
}
