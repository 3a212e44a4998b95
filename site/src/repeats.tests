import ./advice { book_of, queue_for, reviewed }
import ./notation { Habit, wordy, written }
import ./scans

// What the first repair that's found would set aside.
fn repeats_in(notation: Str, habit: Habit) -> Text? {
  book = book_of(wordy(notation, habit))
  candidate = try find_repeats(book.reading).max_by(it => it.breaks_mended(book.reading))
  written((try book.after(candidate.repair.steps)).set_aside)
}

test "the second scans of a leaf, or of a run of leaves, are set aside" (habit: Habit) {
  expect repeats_in("1 2 2' 3", habit) == "2a' 2b'"
  expect repeats_in("1 1' 2", habit) == "1a' 1b'"
  expect repeats_in("1 2 3 2' 3' 4", habit) == "2a' 2b' | 3a' 3b'"
  expect repeats_in("1 2 3 2'", habit) == "2a' 2b'"
}

test "a run doesn't end early where a common word happens to join the text up" (habit: Habit) {
  list =
    wordy("1 2 3 2' 3' 4", habit).replace("|w4a", "|w3a").replace("4a|a|w3a and", "4a|a|w3a or")
  leaves = book_of(list).reading
  expect find_repeats(leaves)[0].repair.steps == [:set_aside("2a'"), :set_aside("3a'")]
}

test "a copy that's out of place is the one to go, even if it came first" (habit: Habit) {
  expect repeats_in("1 3' 2 3", habit) == "3a' 3b'"
  expect repeats_in("3' 1 2 3", habit) == "3a' 3b'"
}

test "a repeated opening, or a single side, is set aside" (habit: Habit) {
  expect repeats_in("1 2a 1b' 2a' 2b", habit) == "2a 1b'"
  expect repeats_in("1 1b' 2", habit) == if habit == :bare_backs { none } else { some("1b'") }
  expect repeats_in("1 2a 2a' 2b", habit) == "2a"
}

test "a leaf with a page of its own is never set aside, nor are blank leaves" (habit: Habit) {
  expect repeats_in("1 2 2a' 5b 6", habit) is none
  expect not is_copy(Page(blank("1")), Page(blank("2")), by: :one_word)
}

test "a bare back isn't taken for a repeat on the word of its catchword alone" {
  expect repeats_in("1 2 3 2a' 5b=w2a 7", :bare_backs) is none
  expect repeats_in("1 2 2' 2b'' 3", :bare_backs) == "2a' 2b'"
}

test "a bare opening that was scanned again later is set aside whole" {
  expect repeats_in("1 2 1b' 2a' 3", :bare_backs) == "1b' | 2a'"
}

fn blank(name: Str) -> scans.Scan {
  scans.Scan { name, side: :recto, opening: "", catchword: "" }
}

test "leaves that were scanned again are found where there are no catchwords" {
  expect queue_for(wordy("1. 2. 3. 2'. 3'. 4.", :backs_only))
    == ["Repeated leaf: set 2a'–3b' aside"]
}

test "a copy doesn't pass for the skipped leaf whose place it has" {
  expect queue_for(wordy("1*2. 2. 1'. 4 5*1.", :backs_only)) == [
    "Repeated leaf: set 1a'–1b' aside",
    "Skipped or lost: in the gathering from 1a to 4b",
    "Short last gathering: in the gathering from 5a to 5b",
  ]
}

test "the last leaf's copy is found at the start, and so is a run that goes back from it" {
  expect queue_for(wordy("3'. 1 2 3.", :every_page)) == ["Repeated leaf: set 3a'–3b' aside"]
  expect queue_for(wordy("1 2 3. 2' 3'.", :every_page)) == ["Repeated leaf: set 2a'–3b' aside"]
}

test "a leaf whose back has no words is asked about, if its front is the one before it again" {
  expect queue_for(wordy("1 2. 2'.", :bare_backs)) == ["Odd sides: at 2a' and 2b'"]
}

test "a bare back isn't set aside because its front was scanned before, with another back" {
  list = wordy("1 2. 3a 1b' 2'. 3a' 3b 4.", :bare_backs)
    .replace("|w4a and", "|w2a or")
    .replace("|w4a", "|w2a")
  leaves = book_of(list).reading
  expect find_repeats(leaves).all(run => not run.repair.steps.has(:set_aside("3a'")))
}

test "nor is a leaf taken for a copy on the strength of one word a page" {
  list = "1|a|قال\n2|b|ثم\n3|a|كان\n4|b|في\n5|a|قال\n6|b|ثم"
  expect reviewed(list).queue == []
}
