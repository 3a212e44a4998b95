// Finds runs of leaves that were scanned from the wrong end, so that each is back first and follows
// the one that it should lead to.
import ./book { Step }
import ./breaks { flaw_of, is_back_first }
import ./leaves { Leaf }
import ./repair { Candidate, Repair }
import ./words { Match }

pub fn find_backward_runs(leaves: [Leaf]) -> List<Candidate> {
  claim every it in result { it.sets_nothing_aside() }

  var found = List<Candidate>(), start = 0
  for end in 1..=leaves.size {
    if end < leaves.size and reads_backwards(leaves[end - 1], leaves[end]) { continue }
    if end - start > 1 {
      // As for one leaf, side letters in the wrong order are reason enough.
      run = turning_run(leaves, start, end)
      if run.breaks_mended(leaves) > 0 or is_back_first(leaves[start]) { found.push(run) }
    }

    start = end
  }

  found
}

fn reads_backwards(earlier: Leaf, later: Leaf) -> Bool {
  is_mended_by_turning(earlier)
    and is_mended_by_turning(later)
    and later.turned().link_to(earlier.turned()) == :agrees
}

fn is_mended_by_turning(leaf: Leaf) -> Bool {
  flaw_of(leaf) is not none and flaw_of(leaf.turned()) is none
}

// Each leaf is turned, and then the others in turn go straight after the last.
fn turning_run(leaves: [Leaf], start: Int, end: Int) -> Candidate {
  claim result.sets_nothing_aside()

  (first, last) = (leaves[start].turned(), leaves[end - 1].turned())
  turns = leaves[start..end].map(leaf => Step.turn(leaf.name()))
  moves = leaves[start..end - 1].map(leaf => Step.move(leaf.name(), leaf.name(), last.name()))
  reworked = List.filled_by(end - start, offset => start + offset)
  ends: List<Match> = [
    leaves.get(start - 1)?.link_to(last) else :unchecked,
    if leaves.get(end) is some(next) { first.link_to(next) } else { :unchecked },
  ]

  Candidate {
    repair: Repair { fault: :backwards, steps: turns + moves },
    seams: reworked + [end],
    reworked,
    new_links: ends
      + List.filled(moves.size, Match.agrees)
      + leaves[start..end].map(leaf => leaf.turned().inner_link()),
  }
}
