// Finds neighboring leaves that have the same number and the same words. One word is enough for
// them, and they needn't be at a break.
import ./leaves { Leaf }
import ./repair { Candidate, Repair }
import ./repeats { setting_aside }

// `kept` is the position of the copy that stays.
pub data Copies { spares: Candidate, kept: Int }

pub fn find_numbered_copies(leaves: [Leaf], declined: [Repair]) -> List<Copies> {
  claim every it in result { it.spares.undoes_spares(leaves) }

  var found = List<Copies>(), start = 0
  for end in 1..=leaves.size {
    if end < leaves.size and leaves[end].is_numbered_copy_of(leaves[end - 1]) { continue }
    if end - start > 1 and not leaves[start..end].any(leaf => was_kept(leaf, declined)) {
      found.push(copies_among(leaves, start, end))
    }

    start = end
  }

  found
}

// A repeat that was declined mustn't come back as the other copy's.
fn was_kept(leaf: Leaf, declined: [Repair]) -> Bool {
  declined.any(repair => repair.steps.has(:set_aside(leaf.name())))
}

// If the backs have no opening words, it may be an opening that was scanned twice, and then only
// the last back is this leaf's own.
fn copies_among(leaves: [Leaf], start: Int, end: Int) -> Copies {
  if leaves[start].last_page().opening.is_blank() {
    Copies { spares: setting_aside(leaves, start, end - 1), kept: end - 1 }
  } else {
    Copies { spares: setting_aside(leaves, start + 1, end), kept: start }
  }
}
