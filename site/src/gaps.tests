import ./advice { book_of }
import ./breaks { find_breaks }
import ./layout { gathered }
import ./notation { wordy }

fn diagnoses(list: Str) -> List<Reason> {
  book = book_of(list)
  find_breaks(book.reading).map(gap => diagnose(book.reading, gathered(book), gap))
}

test "one half of a sheet is a skipped leaf, and both halves are an old loss" {
  expect diagnoses(wordy("1*3 3 4 5 6 7*1.")) == [:partner_present]
  expect diagnoses(wordy("1*3 3 4 6 7*1.")) == [:whole_sheet, :whole_sheet]
  expect diagnoses(wordy("1*3 2 5 6 7*1.")) == [:whole_sheet]
  expect diagnoses(wordy("1*1 2 4*2 5 7*1.")) == [:whole_sheet, :whole_sheet]
}

test "a skipped leaf is told from a lost sheet in the same gathering" {
  expect diagnoses(wordy("1*5 3 5 6 7 8 10 11*1."))
    == [:whole_sheet, :partner_present, :whole_sheet]
}

test "two gaps that aren't on one sheet are two skipped leaves" {
  expect diagnoses(wordy("1*4 3 5 6 7 8 9*1.")) == [:partner_present, :partner_present]
}

test "a complete gathering has no room for a missing leaf" {
  expect diagnoses(wordy("1a*1 1b=slip 2.")) == [:no_room]
  expect diagnoses(wordy("1a*1=slip 1b 2.")) == [:no_room]
  expect diagnoses(wordy("1*1 2 5*1 6.")) == [:whole_gathering]
}

test "nothing is called an old loss, or no fault, on the word of a guessed gathering" {
  expect diagnoses(wordy("1 2 3 4 7 8 9 10.")) == [:uncounted]
  expect diagnoses(wordy("1*1 2 4 5*1.")) == [:uncounted]
}

test "a rescan is advised where the count can't settle it" {
  expect diagnoses(wordy("1*2 3 5 6*1.")) == [:partner_present, :unclear]
  expect diagnoses(wordy("1*4 3 4.")) == [:unclear]
  expect diagnoses(wordy("1*2 3 4 6*1 7.")) == [:partner_present, :unclear]
}

test "a break inside a leaf is a scanning slip" {
  expect diagnoses(wordy("1a*2 2b 3 4.")) == [:opening_skipped]
  expect diagnoses(wordy("1a 2 3b.")) == [:side_skipped, :side_skipped]
}

test "a side isn't asked for if the text runs on without it" {
  expect diagnoses(wordy("1a=w2a 2a 2b=w3b 3b.")) == [:text_runs_on, :text_runs_on]
}

test "a catchword that lacks only its dots or hamza is a matter of spelling" {
  list = "1|a|قال|\n2|b|ثم|الى\n3|a|إلى الملك|\n4|b|كان|"
  expect diagnoses(list) == [:spelling]
}

test "a skipped leaf isn't put down to spelling where the last letters have different shapes" {
  list = "1|a|قال||2\n2|b|ثم|ابن\n3|a|أبي هريرة|\n4|b\n5|a\n6|b\n7|a|||1\n8|b"
  expect diagnoses(list) == [:partner_present]
}
