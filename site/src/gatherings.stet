// A gathering as the diagram shows it, with a slot for each half of each folded sheet.
import ./breaks { Break }
import ./scans { Sheets }

// A slot is one half of a folded sheet. It's `unused` if the book ends before it.
pub type Slot = scanned(front: Text?, back: Text?) | missing(Break) | unused

// Only a counted gathering is evidence. An overfull one has more leaves than its sheets can hold,
// and an assumed one wasn't marked in the list.
pub type Basis = counted | overfull | assumed

pub type Gathering {
  pub readonly number: Int,
  pub readonly sheets: Sheets,
  pub readonly basis: Basis,
  pub readonly slots: List<Slot>,
}
  claim fits(@slots.size, @sheets, @basis)

pub fn Gathering.new(
  number: Int,
  sheets: Sheets,
  basis: Basis,
  take slots: List<Slot>,
) -> Gathering {
  proved require fits(slots.size, sheets, basis)

  Gathering { number, sheets, basis, slots }
}

// Every sheet has a slot for each half, and only an overfull gathering has any others.
pub spec fn fits(slots: Int, sheets: Int, basis: Basis) -> Bool {
  if basis == :overfull { slots > 2 * sheets } else { slots == 2 * sheets }
}

// The other half of the same sheet. A leaf that's too many for its gathering has none.
pub fn Gathering.partner(self, slot: Int) -> Int? {
  if slot >= 2 * @sheets { none } else { 2 * @sheets - 1 - slot }
}

pub fn Gathering.slots_missing_at(self, gap: Break) -> List<Int> {
  List.filled_by(@slots.size, at => at).filter(at => @slots[at] == :missing(gap))
}

pub fn Gathering.is_complete(self) -> Bool {
  @basis == :counted and @slots.all(slot => slot is :scanned(some(_), some(_)))
}

pub fn Gathering.holds(self, scan: Str) -> Bool { @slots.any(slot => slot.holds(scan)) }

pub fn Gathering.has_break(self, found: Break) -> Bool { @holds(found.from) and @holds(found.to) }

pub fn locate_gathering(gatherings: [Gathering], scan: Str) -> Size {
  gatherings.find_where(it => it.holds(scan)) else panic("every scan has a slot")
}

pub fn gathering_of(gatherings: [Gathering], scan: Str) -> read Gathering {
  gatherings.first_where(it => it.holds(scan))
    else panic("every scan in the reading order has a slot")
}

// Takes a slot that has no scan, and puts it `before` another as a leaf that's absent at `gap`.
pub fn move_absent(
  edit gatherings: List<Gathering>,
  at: Size,
  slot: Size,
  before: Size,
  gap: Break,
) {
  require gap.kind != :short_gathering
  claim drawn_in(gatherings) == drawn_in(old gatherings)
  claim every short: Break {
    if has_shortfall(gatherings, short) { has_shortfall(old gatherings, short) }
  }

  gatherings[at].move_absent(slot, before, gap)
}

fn Gathering.move_absent(edit self, slot: Size, before: Size, gap: Break) {
  require slot < @slots.size and before <= @slots.size and @slots[slot] is not :scanned(_, _)
  claim drawn_on(@slots) == drawn_on(old @slots)
  claim every it in @slots { it == :missing(gap) or (old @slots).has(it) }

  others = @slots[..slot] + @slots[slot + 1..]
  at = if before > slot { before - 1 } else { before }
  prove drawn_on(others) == drawn_on(@slots)
  @slots = others[..at] + [Slot.missing(gap)] + others[at..]
}

pub spec fn has_shortfall(gatherings: [Gathering], gap: Break) -> Bool {
  gap.kind == :short_gathering and gatherings.any(it => it.slots.has(:missing(gap)))
}

pub fn Slot.scans(self) -> List<Text> {
  if self is :scanned(front, back) { [front, back].filter_map(name => name) } else { [] }
}

pub fn Slot.holds(self, scan: Str) -> Bool {
  self is :scanned(front, back) and (front == scan or back == scan)
}

// The scans that the diagrams show, from the front of the first leaf to the back of the last.
pub spec fn drawn_in(gatherings: [Gathering]) -> [Text] {
  gatherings.flat_map(gathering => drawn_on(gathering.slots))
}

pub spec fn drawn_on(slots: [Slot]) -> [Text] {
  slots.flat_map(slot => match slot {
    :scanned(some(front), some(back)) => [front, back]
    :scanned(some(only), none) | :scanned(none, some(only)) => [only]
    else => []
  })
}

pub spec fn has_slot(gatherings: [Gathering], scan: Str) -> Bool {
  gatherings.any(gathering => gathering.holds(scan))
}

pub proof fn drawn_scans_have_slots(gatherings: [Gathering], scan: Text) {
  claim if drawn_in(gatherings).has(scan) { has_slot(gatherings, scan) }

  if gatherings.last() is some(last) {
    drawn_scans_have_slots(gatherings[..gatherings.size - 1], scan)
  }
}

pub proof fn held_scans_are_drawn(gatherings: [Gathering], at: Int, scan: Text) {
  require 0 <= at < gatherings.size and gatherings[at].holds(scan)
  claim drawn_in(gatherings).has(scan)

  prove drawn_on(gatherings[at].slots).has(scan)
}
