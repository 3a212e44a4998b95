import ./advice { book_of, scans_in }

// The strictest likeness of two pages, each written as its cells from Opening words on.
fn likeness_of(cells: Str, other: Str) -> Likeness? {
  scans = scans_in("1|a|{cells}\n2|a|{other}").all
  (one, two) = (Page(scans[0]), Page(scans[1]))
  held = Likeness.all.filter(by => is_copy(one, two, by))
  expect held == Likeness.all.filter(by => is_copy(two, one, by))
  expect held == Likeness.all.last_items(held.size)
  held.first()
}

test likeness_of {
  "said he|then", "said he too|then"   => :several_words
  "said he|then", "said|then"          => :one_word
  "said|||2", "said|"                  => :one_word
  "|then", "|then"                     => :catchword
  "|||2", "|||2"                       => :number
  "said he|then||2", "said he|then||3" => none
  "said he|then", "said she|then"      => none
  "said he|then", "said he|"           => none
  "said|then", "|then"                 => none
  "|", "|"                             => none
}

test "leaves with blank backs are only copies by number, and those with no number only by words" {
  blank_backs = book_of("1|a|said|||2\n2|b\n3|a|said|||2\n4|b").reading
  expect are_copies_by_number(blank_backs[0], blank_backs[1])
  expect not are_copies_by_words(blank_backs[0], blank_backs[1])
  no_numbers = book_of("1|a|said\n2|b||then\n3|a|said\n4|b||then").reading
  expect are_copies_by_words(no_numbers[0], no_numbers[1])
  expect not are_copies_by_number(no_numbers[0], no_numbers[1])
}
