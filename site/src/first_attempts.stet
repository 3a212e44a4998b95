// Finds the scans from a skipped opening to where the operator went back for it. If the front at
// that opening has no catchword, no break shows where they start, so this works from their end.
import ./counts { Count }
import ./leaves { Leaf }
import ./likeness { are_copies_by_words, is_copy }
import ./repair { Candidate, link }
import ./repeats { setting_aside }
import ./scans { Side }

pub fn find_first_attempts(leaves: [Leaf], counts: [Count]) -> List<Candidate> {
  claim every it in result { it.undoes_spares(leaves) }

  var found = List<Candidate>()
  for end in 1..leaves.size {
    invariant every it in found { it.undoes_spares(leaves) }

    if not is_broken(leaves, end) and not ends_text(leaves, end) { continue }
    (start, again) = attempt_before(leaves, end) else continue
    if is_likely(leaves, counts, start, end, again) {
      found.push(setting_aside(leaves, start, again))
    }
  }

  found
}

// The scanning may start again with the back that faces a front.
fn is_broken(leaves: [Leaf], seam: Int) -> Bool {
  link(leaves, seam - 1, seam) == :differs or leaves[seam].missing_side() == Side.recto
}

// No catchword fails if the operator only went back from the book's last page.
fn ends_text(leaves: [Leaf], seam: Int) -> Bool {
  back = leaves[seam - 1].last_page()
  back.catchword.is_blank() and is_copy(leaves[leaves.size - 1].last_page(), back, by: :number)
}

// Returns the leaf at which an opening was skipped, and the later one that has its front again. The
// operator may have gone back to some leaves before it.
fn attempt_before(leaves: [Leaf], end: Int) -> (Int, Int)? {
  resumed = end + Int(leaves[end].second is none)
  var found: (Int, Int)? = none
  for origin in reverse 0..end {
    for start in origin..end {
      again = resumed + start - origin
      (early, late) = (leaves[start], leaves.get(again) else break)
      if early.second is none or not is_copy(early.first_page(), late.first_page(), by: :one_word) {
        break
      }

      if found is none and is_done_again(leaves, start, end, again) { found = (start, again) }
      if not are_copies_by_words(early, late) { break }

      // Every leaf came again as it was, so nothing was skipped.
      if start == end - 1 { return none }
    }
  }

  found
}

// Whether the leaf after `again` has the back of the one at `start`, and the leaves up to `end`
// follow it once more.
fn is_done_again(leaves: [Leaf], start: Int, end: Int, again: Int) -> Bool {
  if leaves[start].inner_link() == :agrees or link(leaves, again, again + 1) != :agrees {
    return false
  }

  for at in start..end {
    late = leaves.get(again + 1 + at - start) else return false
    if not is_copy(late.last_page(), leaves[at].last_page(), by: :number) { return false }
    if at > start and not is_copy(late.first_page(), leaves[at].first_page(), by: :one_word) {
      return false
    }
  }

  true
}

// Two fronts can open with the same word by chance, on either side of a skipped leaf or in a sound
// book. So if that's all that they share, their gathering has to have leaves too many.
fn is_likely(leaves: [Leaf], counts: [Count], start: Int, end: Int, again: Int) -> Bool {
  (early, late) = (leaves[start], leaves[again])
  if is_copy(early.first_page(), late.first_page(), by: :several_words) { return true }
  if early.number() is not none and early.number() == late.number() { return true }

  // Sheets that were typed in the first attempt, or in both, spoil the count.
  is_marked = leaves[start..again].flat_map(it => it.pages()).map(it => it.scan.sheets is not none)
  is_spoiled = is_marked[1..].has(true) or (is_marked[0] and late.first.scan.sheets is not none)
  if not is_spoiled and counts.first_where(it => it.start <= start < it.end) is some(count) {
    return count.extra > 0
  }

  is_broken(leaves, end) or end - start > 1
}
