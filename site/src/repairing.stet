// Carries out a repair, unless it would take some scan's words out of the reading order. A repair
// is checked here when it's proposed, and again each time that its judgment is replayed, since the
// scans may have been corrected or removed by then.
import ./book { Book, stays_or_is_set_aside }
import ./leaves { Leaf, Page, is_side_of }
import ./likeness { has_copy }
import ./nearest_copies { is_told_apart }
import ./repair { Repair }
import ./words { compare }

// The catchwords are the same, and so are the openings, as far as the shorter one goes. A page
// with no opening is only like another that has none, and one with no words also has to have the
// other's number. Two with different numbers are never alike.
pub spec fn reads_alike(a: Page, b: Page) -> Bool {
  a.catchword == b.catchword
    and not have_different_numbers(a, b)
    and if a.opening.is_blank() or b.opening.is_blank() {
      a.opening.is_blank()
        and b.opening.is_blank()
        and (not a.catchword.is_blank() or (a.number is not none and a.number == b.number))
    } else {
      compare(a.opening, b.opening) == :agrees
    }
}

// The number that's typed on one isn't the one that's typed on the other, or else on its leaf.
spec fn have_different_numbers(a: Page, b: Page) -> Bool {
  match (a.scan.folio, b.scan.folio) {
    (some(one), some(other)) => one.number != other.number
    (some(one), none) => b.number is some(number) and one.number != number
    (none, some(other)) => a.number is some(number) and other.number != number
    (none, none) => false
  }
}

pub spec fn bears_words(leaf: Leaf, page: Page) -> Bool {
  opaque

  reads_alike(leaf.first, page) or (leaf.second is some(second) and reads_alike(second, page))
}

fn stands_in(leaf: Leaf, page: Page) -> Bool {
  claim result == bears_words(leaf, page)

  has_copy(leaf, page, by: :number)
}

pub spec fn have_words(leaves: [Leaf], page: Page) -> Bool {
  any leaf in leaves { bears_words(leaf, page) }
}

pub fn has_stand_in(leaves: [Leaf], page: Page) -> Bool {
  claim result == have_words(leaves, page)

  leaves.any(leaf => stands_in(leaf, page))
}

// The later reading order has the words of each page that has been set aside since the earlier one,
// and still has those that it had of the pages that were set aside before.
pub spec fn keeps_words(before: Book, after: Book) -> Bool {
  every at, spare in after.set_aside {
    every page: Page {
      if is_side_of(page, spare)
          and (at >= before.set_aside.size or have_words(before.reading, page)) {
        have_words(after.reading, page)
      }
    }
  }
}

pub fn repaired(book: Book, repair: Repair) -> Book? {
  claim if result is some(next) { book.after(repair.steps) == next and keeps_words(book, next) }

  // A repair that sets nothing aside is only refused if its steps can't be taken.
  claim if book.after(repair.steps) is some(next) and next.set_aside == book.set_aside {
    result is not none
  }

  next = try book.after(repair.steps)
  removed = next.set_aside[book.set_aside.size..]
  prove every page: Page {
    if have_words(book.reading, page) {
      have_words(next.reading, page) or have_words(removed, page)
    }
  } by {
    words_stay_or_are_set_aside(book, next, page)
  }

  if removed.any(spare => is_told_apart(spare, removed, book.reading)) { return none }
  for at, spare in next.set_aside {
    is_new = at >= book.set_aside.size
    if is_lost(spare.first, is_new, removed, next.reading) { return none }
    if spare.second is some(second) and is_lost(second, is_new, removed, next.reading) {
      return none
    }
  }

  next
}

// Looking at the few leaves that were `removed` saves searching the whole book for most pages.
fn is_lost(page: Page, is_newly_aside: Bool, removed: [Leaf], reading: [Leaf]) -> Bool {
  claim result == ((is_newly_aside or have_words(removed, page)) and not have_words(reading, page))

  (is_newly_aside or has_stand_in(removed, page)) and not has_stand_in(reading, page)
}

pub proof fn words_stay_or_are_set_aside(before: Book, after: Book, page: Page) {
  require after.paired == before.paired and before.set_aside.is_prefix_of(after.set_aside)
  claim if have_words(before.reading, page) {
    have_words(after.reading, page) or have_words(after.set_aside[before.set_aside.size..], page)
  }

  if before.reading.first_where(leaf => bears_words(leaf, page)) is some(leaf) {
    stays_or_is_set_aside(before, after, leaf)
  }
}
