// Answers "is this a copy of that?", for two pages or two leaves. Common words make many pages look
// alike, so a caller says how much likeness it needs, by how much else it has to go on.
import ./leaves { Leaf, Page }
import ./words { compare }

// From the strictest to the loosest, so a copy by `one_word` is a copy by `catchword` too. In each,
// the two have the same catchword, and their folio numbers don't tell them apart.
pub type Likeness =
  | several_words  // Both have several opening words, which is enough with nothing else to go by.
  | one_word  // They open alike. That's enough at a break, or where the count has leaves too many.
  | catchword  // Both may be bare. That's enough beside a front that's a copy, but not by itself.
  | number  // Both may be blank, with one number. That only lets one stand in for the other.

// Whether two pages are that alike. It's inline because searches ask it of every pair of leaves.
pub inline fn is_copy(page: Page, other: Page, by: Likeness) -> Bool {
  is_alike = match by {
    :several_words => have_same_words(page, other)
      and page.opening.has_several_words()
      and other.opening.has_several_words()
    :one_word => have_same_words(page, other)
    :catchword => are_typed_alike(page, other)
    :number => are_typed_alike(page, other) or are_blank_with_one_number(page, other)
  }

  is_alike and not page.is_numbered_apart_from(other)
}

fn have_same_words(page: Page, other: Page) -> Bool {
  compare(page.opening, other.opening) == :agrees and page.catchword == other.catchword
}

// This alone doesn't make a copy, since their numbers may differ.
pub fn are_typed_alike(page: Page, other: Page) -> Bool {
  page.catchword == other.catchword
    and (compare(page.opening, other.opening) == :agrees or (page.is_bare() and other.is_bare()))
}

fn are_blank_with_one_number(page: Page, other: Page) -> Bool {
  page.is_blank() and other.is_blank() and page.number is not none and page.number == other.number
}

// The same, for either side of a leaf.
pub inline fn has_copy(leaf: Leaf, page: Page, by: Likeness) -> Bool {
  is_copy(leaf.first, page, by) or (leaf.second is some(second) and is_copy(second, page, by))
}

// Two leaves can be shown to be copies, the same way round, in two ways. Neither is the stricter.
// This one needs no number, but takes opening words on the fronts and some words on the backs.
pub fn are_copies_by_words(leaf: Leaf, other: Leaf) -> Bool {
  leaf.missing_side() == other.missing_side()
    and is_copy(leaf.first_page(), other.first_page(), by: :one_word)
    and is_copy(leaf.last_page(), other.last_page(), by: :catchword)
}

// This one takes the same number, and then any words on either side will do. A blank back may have
// a number of its own, if it was an opening that was scanned twice.
pub fn are_copies_by_number(leaf: Leaf, other: Leaf) -> Bool {
  leaf.number() is not none
    and leaf.number() == other.number()
    and leaf.missing_side() == other.missing_side()
    and is_copy(leaf.first_page(), other.first_page(), by: :number)
    and (is_copy(leaf.last_page(), other.last_page(), by: :catchword)
      or (leaf.last_page().is_blank() and other.last_page().is_blank()))
    and not (leaf.first_page().is_blank() and leaf.last_page().is_blank())
}
