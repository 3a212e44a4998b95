// Chooses which repairs to put to the cataloger.
import ./breaks { Break }
import ./leaves { Leaf }
import ./repair { Repair }
import ./repeats { are_all_spare, find_repeats }
import ./strays { find_misplaced, find_reversed }

// A repair, with the breaks that it would undo and the seams that it would cut.
pub data Proposal { repair: Repair, breaks: List<Break>, seams: List<Int> }

// The repairs that mend the most are chosen first. No two touch the same seam, so each can be
// accepted or declined without the others.
pub fn propose(leaves: [Leaf], declined: [Repair]) -> List<Proposal> {
  candidates = find_repeats(leaves) + find_reversed(leaves) + find_misplaced(leaves)
  merits = candidates.map(it => (it.breaks_mended(leaves), it.links_gained(leaves)))
  var taken = Set<Int>(), spares = List<Int>(), chosen = List<Proposal>()
  for index in merits.sorted_indexes((a, b) => a > b) {
    candidate = candidates[index]
    if declined.has(candidate.repair) or candidate.seams.any(seam => taken.has(seam)) { continue }
    if candidate.repair.fault == :repeated {
      // Two stray copies would each be proposed as a repeat of the other.
      if not are_all_spare(leaves, copy spares + candidate.reworked) { continue }
      spares.extend(candidate.reworked)
    }

    for seam in candidate.seams { taken.add(seam) }

    chosen.push(Proposal {
      repair: candidate.repair,
      breaks: candidate.breaks(leaves),
      seams: candidate.seams,
    })
  }

  chosen
}
