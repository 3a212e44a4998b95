// Finds leaves that come straight again, singly or in a run, with the same numbers and the same
// words. One word is enough for them, and they needn't be at a break.
import ./leaves { Leaf }
import ./likeness { are_copies_by_number }
import ./precedents { Precedents }
import ./repair { Candidate }
import ./repeats { setting_aside }

pub fn find_numbered_copies(leaves: [Leaf], precedents: Precedents) -> List<Candidate> {
  claim every it in result { it.undoes_spares(leaves) }

  var found = List<Candidate>(), last_with = Map<Int, Int>(), done = 0
  for at, leaf in leaves {
    number = leaf.number() else continue
    start: Int = last_with.get(number) else at
    last_with[number] = at
    if not done <= start < at { continue }
    (length, end) = (at - start, end_of_copies(leaves, start, at - start))
    if end == at { continue }
    done = end
    if not leaves[start..end].any(it => precedents.was_kept(it)) {
      found.push(copies_among(leaves, start, end, length))
    }
  }

  found
}

// Where the last whole copy ends, of the run of this `length`.
fn end_of_copies(leaves: [Leaf], start: Int, length: Int) -> Int {
  var end = start + length
  while end < leaves.size and are_copies_by_number(leaves[end], leaves[end - length]) { end += 1 }

  end - (end - start) % length
}

// If the backs have no opening words, it may be openings that were scanned twice, and then only the
// last copy has all its own backs.
fn copies_among(leaves: [Leaf], start: Int, end: Int, length: Int) -> Candidate {
  (spares, kept) = if leaves[start + length - 1].last_page().opening.is_blank() {
    (setting_aside(leaves, start, end - length), end - length)
  } else {
    (setting_aside(leaves, start + length, end), start)
  }

  Candidate { ..spares, numbered: List.filled_by(length, offset => kept + offset) }
}
