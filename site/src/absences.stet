// Draws the leaves that a jump in the folio numbers accounts for, in the slots that its gatherings
// have no scans for. A shortfall that's left with no slot is no longer a case.
import ./breaks { Break }
import ./gatherings { Gathering, Slot, drawn_in, has_shortfall, locate_gathering, move_absent }
import ./jumps { Jump, jump_after }
import ./leaves { Leaf, locate_leaf }

// How many slots the numbers give to each gap, in the gathering at each position.
type Claimed = Map<(Int, Break), Int>

// `gaps` are the breaks at which leaves may be absent. A jump that has none of them is thought to
// be a number that was passed over, so it only stands in for a shortfall.
pub fn draw_jumps(
  edit gatherings: List<Gathering>,
  leaves: [Leaf],
  jumps: [Jump],
  gaps: Set<Break>,
) {
  claim drawn_in(gatherings) == drawn_in(old gatherings)
  claim every short: Break {
    if has_shortfall(gatherings, short) { has_shortfall(old gatherings, short) }
  }

  var claimed = Claimed()
  for jump in jumps {
    last_gap = jump.gaps.last() else continue
    host = locate_gathering(gatherings, last_gap.to)
    var left = to_draw(gatherings, leaves, jump)
    for at in reached_by(gatherings, leaves, jump) {
      for gap in jump.gaps {
        count = min(gatherings[at].slots_missing_at(gap).size, left)
        claimed[(at, gap)] = count
        left -= count
      }

      gap = jump.gaps.last_where(it => adjoins(gatherings[at], it)) else last_gap
      while left > 0 and spare_slot(gatherings[at], at, claimed, gaps.has(gap)) is some(slot) {
        slots = gatherings[at].slots
        before = place_for(slots, gap) else if at < host { slots.size } else { 0 }
        move_absent(edit gatherings, at, slot, before, gap)
        claimed.get_or_insert((at, gap), 0) += 1
        left -= 1
      }
    }
  }
}

// Whether the slots that are drawn at a gap can be taken for the leaves to rescan. They can't if
// the numbers jump over more leaves, or if those may be somewhere else.
pub fn is_placed(gatherings: [Gathering], leaves: [Leaf], gap: Break) -> Bool {
  at = locate_leaf(leaves, gap.from)
  jump = jump_after(leaves, at) else return true
  drawn = gatherings.sum(it => jump.gaps.sum(own => it.slots_missing_at(own).size))
  (not jump.is_own or jump.span.last == jump.span.first + 1)
    and drawn >= to_draw(gatherings, leaves, jump)
    and gatherings.all(it => adjoins(it, gap) or not it.slots.has(:missing(gap)))
}

// The counted gatherings that could lack a jump's leaves, with those that have its gaps first.
fn reached_by(gatherings: [Gathering], leaves: [Leaf], jump: Jump) -> List<Int> {
  // A mark on a side b may mean that its side a belongs to the gathering before.
  first = leaves[jump.span.first]
  is_stuck = jump.span.first > 0
    and first.first.scan.sheets is none
    and first.second?.scan.sheets is not none
  start = locate_gathering(gatherings, leaves[jump.span.first - Int(is_stuck)].name())
  end = locate_gathering(gatherings, leaves[jump.span.last].name()) + 1
  List
    .filled_by(end - start, offset => start + offset)
    .filter(at => gatherings[at].basis == :counted)
    .sorted_by(at => not jump.gaps.any(gap => adjoins(gatherings[at], gap)))
}

fn adjoins(gathering: Gathering, gap: Break) -> Bool {
  gathering.holds(gap.from) or gathering.holds(gap.to)
}

// A leaf that's drawn as two already makes up for one of those that are absent.
fn to_draw(gatherings: [Gathering], leaves: [Leaf], jump: Jump) -> Int {
  parted = jump.gaps.count(gap => {
    gap.kind == :within_leaf and gatherings.any(it => it.slots.has(:scanned(gap.from, none)))
  })

  max(0, jump.span.absent(leaves) - parted)
}

// Each gap keeps the slots that it has claimed, and at least one if it's inside the gathering.
fn spare_slot(gathering: Gathering, at: Int, claimed: Claimed, may_take_any: Bool) -> Size? {
  short =
    gathering.slots.find_last_where(it => it is :missing(gap) and gap.kind == :short_gathering)
  if short is not none or not may_take_any { return short }
  gathering.slots.find_last_where(slot => match slot {
    :scanned(_, _) => false
    :unused => true
    :missing(gap) => {
      kept = max(claimed.get((at, gap)) else 0, Int(gathering.has_break(gap)))
      gathering.slots_missing_at(gap).size > kept
    }
  })
}

fn place_for(slots: [Slot], gap: Break) -> Size? {
  slots.find_where(slot => slot.holds(gap.to))
    else (try slots.find_where(slot => slot.holds(gap.from))) + 1
}
