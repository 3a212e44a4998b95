// Picks out the few pages on which a case turns, with the links between them.
import ./breaks { Break, break_at_end }
import ./focus { pages_reworked, twins }
import ./leaves { Leaf }
import ./proposals { Proposal }
import ./scans { Scan, Side }
import ./words { Match }

// `side` is the one that the page is read as, which isn't the typed one if its leaf is turned.
pub type Piece =
  | page(scan: Scan, side: Side)
  | link(Match, is_within_leaf: Bool)
  | jump  // Some pages are left out here.
  | end   // The last catchword calls for a page here.

// The pages on both sides of each seam or break that a repair undoes, and those that it says are
// repeated.
pub fn scans_near_repair(leaves: [Leaf], proposal: Proposal) -> Set<Text> {
  is_repeat = proposal.repair.fault == :repeated
  seams = if is_repeat {
    proposal.seams.first_items(1) + proposal.seams.last_items(1)
  } else {
    proposal.seams
  }

  var scans = Set.of(twins(leaves, proposal.repair).first_items(2))
  for seam in seams {
    if leaves.get(seam - 1) is some(before) { scans.add(before.last_page().scan.name) }
    if leaves.get(seam) is some(after) { scans.add(after.first_page().scan.name) }
  }

  for found in proposal.breaks {
    scans.add(found.from)
    scans.add(found.to)
  }

  for page in pages_reworked(leaves, proposal.repair).first_items(2) { scans.add(page.scan.name) }

  scans
}

// The leaves on both sides of a gap, or else the leaf that it's in and the page on each side.
pub fn scans_near_gap(leaves: [Leaf], gap: Break) -> Set<Text> {
  var scans = Set<Text>()
  for at, leaf in leaves {
    names = leaf.pages().map(page => page.scan.name)
    if not names.has(gap.from) and not names.has(gap.to) { continue }
    for name in names { scans.add(name) }
    if gap.kind.extent() != :leaf { continue }
    if leaves.get(at - 1) is some(before) { scans.add(before.last_page().scan.name) }
    if leaves.get(at + 1) is some(after) { scans.add(after.first_page().scan.name) }
  }

  scans
}

pub fn excerpt(leaves: [Leaf], scans: Set<Text>) -> List<Piece> {
  var pieces = List<Piece>(), is_next_to_last = false
  for at, leaf in leaves {
    for index, page in leaf.pages() {
      is_shown = scans.has(page.scan.name)
      if is_shown and is_next_to_last {
        pieces.push(link_before(leaves, at, index))
      } else if is_shown and not pieces.is_empty() {
        pieces.push(:jump)
      }

      if is_shown { pieces.push(:page(page.scan, leaf.side_at(index))) }
      is_next_to_last = is_shown
    }
  }

  if is_next_to_last and break_at_end(leaves) is not none {
    pieces.append([:link(:differs, false), :end])
  }

  pieces
}

fn link_before(leaves: [Leaf], at: Int, page: Int) -> Piece {
  if page > 0 { return :link(leaves[at].inner_link(), true) }
  :link(leaves[at - 1].link_to(leaves[at]), false)
}
