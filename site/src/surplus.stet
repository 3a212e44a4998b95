// Gatherings that have one or two leaves too many, where no failing catchword would explain that.
import ./assessment { Assessment }
import ./breaks { Break, links_around }
import ./gaps { is_drawn }
import ./gatherings { Gathering, held_scans_are_drawn }
import ./leaves { Leaf, find_leaf }
import ./proposals { Proposal }

// One in which a catchword fails has a case already, unless that break is excused.
pub fn has_surplus(gathering: Gathering, assessed: Assessment) -> Bool {
  gathering.basis == :overfull and not assessed.breaks.any(it => {
    it.kind != :seen_twice
      and gathering.has_break(it)
      and not assessed.excused.has(it)
      and is_at_failing_catchword(assessed.book.reading, it, assessed.excused)
  })
}

fn is_at_failing_catchword(leaves: [Leaf], found: Break, excused: [Break] = []) -> Bool {
  find_leaf(leaves, found.from) is some(at)
    and links_around(leaves, at, at + 1, excused).has(:differs)
}

// Returns a break for each gathering with a surplus, and then those of them that don't have to wait
// for one of the `proposals` or the `open` breaks.
pub fn find_surpluses(
  gatherings: [Gathering],
  assessed: Assessment,
  proposals: [Proposal],
  open: [Break],
) -> (List<Break>, List<Break>) {
  claim every found in result.0 { found.kind == :long_gathering }
  claim every found in result.1 {
    found.kind == :long_gathering and is_drawn(gatherings, found)
  }

  claim every gathering in gatherings {
    if gathering.basis == :overfull and proposals.is_empty() and open.is_empty() {
      result.1.any(it => gathering.has_break(it))
        or assessed.breaks.any(
          it => it.kind != :seen_twice and gathering.has_break(it) and not assessed.excused.has(it)
        )
    }
  }

  var all = List<Break>(), due = List<Break>()
  for at, gathering in gatherings {
    if not has_surplus(gathering, assessed) { continue }
    found = surplus_of(gathering)
    proof held_scans_are_drawn(gatherings, at, found.from)
    proof held_scans_are_drawn(gatherings, at, found.to)  // Both of its ends are drawn.
    all.push(found)
    if not is_unsettled(gathering, assessed.book.reading, proposals, open) { due.push(found) }
  }

  (all, due)
}

fn surplus_of(gathering: Gathering) -> Break {
  claim result.kind == :long_gathering and gathering.has_break(result)

  [from, .., to] = gathering.slots.flat_map(slot => slot.scans())
    else panic("an overfull gathering has several scans")

  Break { kind: :long_gathering, from, to }
}

// A repair in the gathering, or a catchword that fails at either end, may yet change its count.
fn is_unsettled(
  gathering: Gathering,
  leaves: [Leaf],
  proposals: [Proposal],
  open: [Break],
) -> Bool {
  proposals.any(proposal => proposal.seams.any(seam => is_beside(gathering, leaves, seam)))
    or open.any(it => {
      gathering.holds(it.from) != gathering.holds(it.to) and is_at_failing_catchword(leaves, it)
    })
}

fn is_beside(gathering: Gathering, leaves: [Leaf], seam: Int) -> Bool {
  [seam - 1, seam].any(at => leaves.get(at) is some(leaf) and gathering.holds(leaf.name()))
}
