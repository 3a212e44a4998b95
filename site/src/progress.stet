// Whether a repair makes a reading order better. The searches weigh each repair without carrying it
// out, so the ones that are chosen are tried here on the whole book.
import ./breaks { break_at_end, flaws_before, flaws_in, is_back_first }
import ./leaves { Leaf }

// There are fewer flaws, or else as many for one of three reasons. A repeat has gone from a gap
// that's still there, sides that were typed back first are in order, or what failed inside the book
// turns out to be its ending.
pub spec fn is_better(before: [Leaf], after: [Leaf]) -> Bool {
  flaws_in(after) < flaws_in(before)
    or (flaws_in(after) == flaws_in(before)
      and (after.size < before.size
        or after.count(is_back_first) < before.count(is_back_first)
        or (break_at_end(after) is not none and break_at_end(before) is none)))
}

// A repair that `may_tie` only has to leave no more flaws.
pub fn is_progress(before: [Leaf], after: [Leaf], may_tie: Bool) -> Bool {
  claim result == (is_better(before, after) or (may_tie and flaws_in(after) == flaws_in(before)))

  (flaws, left) = (count_flaws(before), count_flaws(after))
  if left != flaws { return left < flaws }
  may_tie
    or after.size < before.size
    or after.count(is_back_first) < before.count(is_back_first)
    or (break_at_end(after) is not none and break_at_end(before) is none)
}

fn count_flaws(leaves: [Leaf]) -> Int {
  claim result == flaws_in(leaves)

  var count = 0
  for at, leaf in leaves {
    if at > 0 and leaves[at - 1].link_to(leaf) == :differs { count += 1 }
    if leaf.inner_link() == :differs { count += 1 }
    if leaf.second is none or is_back_first(leaf) { count += 1 }
  }

  count + Int(break_at_end(leaves) is not none)
}
