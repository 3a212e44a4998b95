import ./advice { book_of }
import ./notation { wordy, written }

fn four_leaves() -> Book { book_of(wordy("1 2 3 4a")) }

fn reading_after(steps: [Step]) -> Text? { written((try four_leaves().after(steps)).reading) }

test "a leaf is turned over as a whole, and can be turned back" {
  expect reading_after([:turn("2a")]) == "1a 1b | 2b 2a | 3a 3b | 4a"
  expect reading_after([:turn("2a"), :turn("2a")]) == "1a 1b | 2a 2b | 3a 3b | 4a"
}

test "a leaf is set aside with both of its sides" {
  book = four_leaves().after([:set_aside("2a")]) else panic("the leaf is there")
  expect written(book.reading) == "1a 1b | 3a 3b | 4a"
  expect written(book.set_aside) == "2a 2b"
}

test "leaves move forward, backward and to the start" {
  expect reading_after([:move("1a", "2a", "3a")]) == "3a 3b | 1a 1b | 2a 2b | 4a"
  expect reading_after([:move("4a", "4a", "1a")]) == "1a 1b | 4a | 2a 2b | 3a 3b"
  expect reading_after([:move("3a", "4a", none)]) == "3a 3b | 4a | 1a 1b | 2a 2b"
  expect reading_after([:move("2a", "2a", "1a")]) == "1a 1b | 2a 2b | 3a 3b | 4a"
}

test "steps that make no sense are refused" {
  expect reading_after([:turn("2b")]) is none
  expect reading_after([:set_aside("2a"), :set_aside("2a")]) is none
  expect reading_after([:move("3a", "2a", none)]) is none
  expect reading_after([:move("1a", "3a", "2a")]) is none
  expect reading_after([:move("2a", "2a", "2a")]) is none
}
