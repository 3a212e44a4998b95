// Decides whether a failing catchword means that a leaf's own back has no scan. That happens if two
// leaves are turned at once and the scanning goes back too little, so the next back is there twice.
import ./breaks { Break, is_misspelling }
import ./gatherings { Gathering }
import ./leaves { Leaf, Page, find_leaf }
import ./likeness { is_copy }
import ./numbering { Course }

// Returns the front whose back is missing. Both the case and its rescan entry go by this, since a
// verdict is saved without its reason. `course` is that of the folio numbers at the gap.
pub fn front_without_back(
  leaves: [Leaf],
  gatherings: [Gathering],
  gap: Break,
  course: Course,
) -> read Page? {
  at = try leaf_with_next_back(leaves, gap)
  if is_misspelling(leaves, gap) { return none }
  is_missing = if gap.kind == :within_leaf {
    course != :jump
  } else {
    Int(evidence_at(leaves, at)) >= Int(evidence_needed(gatherings, gap, course))
  }

  if is_missing { leaves[at].first_page() } else { none }
}

// The position of the leaf that a break is in or after, if its back is typed just like the next
// leaf's.
pub fn leaf_with_next_back(leaves: [Leaf], gap: Break) -> Size? {
  if not gap.kind.is_mismatch() { return none }
  at = try find_leaf(leaves, gap.from)
  (leaf, next) = (leaves[at], try leaves.get(at + 1))
  if leaf.second is none or next.second is none { return none }
  if is_copy(leaf.last_page(), next.last_page(), by: :catchword) { at } else { none }
}

// How well the words show that two such backs are one page, from the weakest to the strongest.
type Evidence = slight | likely | sure

fn evidence_at(leaves: [Leaf], at: Size) -> Evidence {
  (leaf, back) = (leaves[at], leaves[at].last_page())
  if back.is_bare() or leaf.inner_link() == :agrees { return :slight }
  has_several_words = is_copy(back, leaves[at + 1].last_page(), by: :several_words)
  if has_several_words or leaf.inner_link() == :differs { :sure } else { :likely }
}

// Backs can also be alike by chance, on either side of an absent leaf. So the likelier it is that
// one's absent at the gap, the more it takes.
fn evidence_needed(gatherings: [Gathering], gap: Break, course: Course) -> Evidence {
  match course {
    :run_on => :slight
    :jump => :sure
    :silent if is_in_full(gatherings, gap.from) and is_in_full(gatherings, gap.to) => :slight
    :silent if gatherings.any(it => it.basis == :counted and it.slots.has(:missing(gap))) => :sure
    :silent => :likely
  }
}

fn is_in_full(gatherings: [Gathering], scan: Str) -> Bool {
  gatherings.first_where(it => it.holds(scan)) is some(gathering) and gathering.is_complete()
}
