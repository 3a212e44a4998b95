// Finds which leaf a repeat is a copy of, where a common word makes several look like it. The
// nearest is the likeliest. Three questions need it, and they have to search differently.
//
// - `original_of` finds a leaf for the repeat to replace, so only a copy of the whole leaf will do.
// - `heir_of` finds a page to take over a Sheets mark. A repeated opening has its pages on two
//   leaves, so one side is enough. The repeat has left the reading order by then, so nearness is in
//   the order of scanning.
// - `is_told_apart` asks whether the numbers disprove a repeat, so it has to see the pages with
//   other numbers, which the first two pass over.
import ./book { Book }
import ./leaves { Leaf, Page, find_leaf_named }
import ./likeness { are_copies_by_number, are_copies_by_words, are_typed_alike, has_copy, is_copy }

// The leaf that the one of the `spares` at this position is a copy of. One that has its number
// comes first. In a run that came straight again, each leaf is just the run's length from its copy.
pub fn original_of(leaves: [Leaf], spares: [Int], at: Int) -> Int? {
  spare = leaves[at]
  is_run = spares.any(it => not are_copies_by_words(leaves[it], spare))
  List
    .filled_by(leaves.size, other => other)
    .filter(other => are_copies_by_words(leaves[other], spare) and not spares.has(other))
    .min_by(
      other => (
        not are_copies_by_number(leaves[other], spare),
        is_run and (other - at).abs() != spares.size,
        (other - at).abs(),
        leaves[other].first_page().opening != spare.first_page().opening,
      )
    )
}

// The scan that stands for a page that's set aside. One on a copy of the whole leaf comes first.
pub fn heir_of(book: Book, spare: Leaf, page: Page) -> Text? {
  leaves = book.paired
  own = find_leaf_named(leaves, spare.name()) else panic("every leaf was paired")
  at = try List
    .filled_by(leaves.size, at => at)
    .filter(at => has_copy(leaves[at], page, by: :catchword) or are_copies(leaves[at], spare))
    .filter(at => book.set_aside.all(other => other.name() != leaves[at].name()))
    .min_by(at => (not are_copies(leaves[at], spare), (at - own).abs()))

  leaves[at].pages().first_where(it => is_copy(it, page, by: :number))?.scan.name
}

fn are_copies(leaf: Leaf, other: Leaf) -> Bool {
  are_copies_by_words(leaf, other) or are_copies_by_number(leaf, other)
}

// A common word may also be on some far page that has no number. That doesn't make a page a repeat,
// if the numbers tell it from the nearest one that's typed like it. One that has its number comes
// first, and the leaves that are `removed` with it don't count.
pub fn is_told_apart(spare: Leaf, removed: [Leaf], reading: [Leaf]) -> Bool {
  if spare.number() is none { return false }
  own = find_leaf_named(reading, spare.name()) else return false
  [spare.first_page(), spare.last_page()].any(page => {
    var alike = List<(Int, Bool)>()
    for at, leaf in reading {
      other = side_typed_like(leaf, page) else continue
      if removed.any(it => it.name() == leaf.name()) { continue }
      if other.number == page.number { return false }
      alike.push(((at - own).abs(), other.is_numbered_apart_from(page)))
    }

    alike.min() is some((_, true))
  })
}

// Whatever its number is.
fn side_typed_like(leaf: Leaf, page: Page) -> read Page? {
  if are_typed_alike(leaf.first, page) { return leaf.first }
  if leaf.second is some(second) and are_typed_alike(second, page) { second } else { none }
}
