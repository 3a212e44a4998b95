// Answers "is this a copy of that?", for two pages or two leaves. Common words make many pages look
// alike, so a caller says how much likeness it needs, by how much else it has to go on.
import ./leaves { Leaf, Page }
import ./words { compare }

// From the weakest to the strongest, so a copy by `one_word` is a copy by `catchword` too. From
// `number` on, the two have the same catchword, and their folio numbers don't tell them apart.
pub type Likeness =
  | unlike
  | numbered_apart  // They're typed alike, but have different numbers, so they're no copies.
  | number  // Both are blank, with one number. One may stand in for the other, but that's all.
  | catchword  // Both are bare. That's enough beside a front that's a copy, but not by itself.
  | one_word  // They open alike. That's enough at a break, or where the count has leaves too many.
  | several_words  // Both have several opening words, which is enough with nothing else to go by.

// Whether the two pages are at least as alike as that.
pub fn is_copy(page: Page, other: Page, by: Likeness) -> Bool {
  Int(likeness(page, other)) >= Int(by)
}

pub fn likeness(page: Page, other: Page) -> Likeness {
  if page.catchword != other.catchword { return :unlike }
  openings = compare(page.opening, other.opening)
  if openings == :differs { return :unlike }
  if page.is_blank() and other.is_blank() {
    return if page.number is not none and page.number == other.number { :number } else { :unlike }
  }

  if page.opening.is_blank() != other.opening.is_blank() { return :unlike }
  if page.is_numbered_apart_from(other) { return :numbered_apart }
  if openings == :unchecked { return :catchword }
  has_several = page.opening.has_several_words() and other.opening.has_several_words()
  if has_several { :several_words } else { :one_word }
}

// The same, for either side of a leaf.
pub fn has_copy(leaf: Leaf, page: Page, by: Likeness) -> Bool {
  is_copy(leaf.first, page, by) or (leaf.second is some(second) and is_copy(second, page, by))
}

// Two leaves can be shown to be copies, the same way round, in two ways. Neither is the stricter.
// This one needs no number, but takes opening words on the fronts and some words on the backs.
pub fn are_copies_by_words(leaf: Leaf, other: Leaf) -> Bool {
  leaf.missing_side() == other.missing_side()
    and is_copy(leaf.first_page(), other.first_page(), by: :one_word)
    and is_copy(leaf.last_page(), other.last_page(), by: :catchword)
}

// This one takes the same number, and then any words on either side will do. A blank back may have
// a number of its own, if it was an opening that was scanned twice.
pub fn are_copies_by_number(leaf: Leaf, other: Leaf) -> Bool {
  leaf.number() is not none
    and leaf.number() == other.number()
    and leaf.missing_side() == other.missing_side()
    and is_copy(leaf.first_page(), other.first_page(), by: :number)
    and (is_copy(leaf.last_page(), other.last_page(), by: :catchword)
      or (leaf.last_page().is_blank() and other.last_page().is_blank()))
    and not (leaf.first_page().is_blank() and leaf.last_page().is_blank())
}
