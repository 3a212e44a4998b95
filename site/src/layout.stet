// Lays the leaves out in gatherings of folded sheets, and works out where absent leaves would be.
import ./assessment { Assessment }
import ./breaks { Break, break_at_seam, gap_at_end, gap_before, gap_inside, links_around }
import ./gatherings { Basis, Gathering, Slot, drawn_in, drawn_on, fits }
import ./leaves { Leaf, find_leaf, names_in, scans_are_named }
import ./sheet_marks { SheetMarks, Stretch, covered_by, place_marks, stretches }
import ./shortfall { Vacancy, share_out }

pub fn gather(assessed: Assessment) -> List<Gathering> {
  claim drawn_in(result) == names_in(assessed.book.reading)

  // The break at which a leaf is absent was either given, or is between two of the book's scans.
  claim every gathering in result {
    are_explained(gathering.slots, names_in(assessed.book.reading), assessed.gaps)
  }

  marks = place_marks(assessed)
  leaves = parted_at_marks(assessed.book.reading, marks, assessed.gaps)
  var gatherings = List<Gathering>()
  all = stretches(leaves, marks)
  for index, stretch in all {
    invariant drawn_in(gatherings) == names_in(leaves[..covered_by(all[..index])])

    // A gap between two gatherings may already have been put down to the earlier one.
    is_start_explained = gatherings.last()?.slots.last() is some(:missing(_))
    (basis, groups) = lay_out(leaves, stretch, assessed, is_start_explained)
    spec earlier = drawn_in(gatherings)
    for at, slots in groups {
      invariant drawn_in(gatherings) == earlier + groups[..at].flat_map(it => drawn_on(it))

      gatherings.push(Gathering(gatherings.size + 1, stretch.sheets, basis, slots))
    }
  }

  gatherings
}

// If a gathering starts at a side b with a gap before it, the side a that was scanned with it is on
// the last leaf of the gathering before, unless that's complete without it.
fn parted_at_marks(leaves: [Leaf], marks: SheetMarks, gaps: Set<Break>) -> List<Leaf> {
  claim names_in(result) == names_in(leaves)

  var parted = List<Leaf>(), is_after_full = false
  all = stretches(leaves, marks)
  for index, stretch in all {
    invariant names_in(parted) == names_in(leaves[..covered_by(all[..index])])

    own = leaves[stretch.start..stretch.end]
    if not is_after_full and break_at_mark(own[0], marks) is some(gap) and gaps.has(gap) {
      parted.append(with_first_parted(own))
    } else {
      parted.extend(own)
    }

    is_after_full = stretch.is_marked and stretch.room() == 0
  }

  parted
}

// The same leaves, with each side of the first as a leaf of its own.
fn with_first_parted(leaves: [Leaf]) -> List<Leaf> {
  require not leaves.is_empty()
  claim names_in(result) == names_in(leaves)

  sides = leaves[0].pages().map(page => Leaf { first: page, second: none })
  prove names_in(sides) == names_in(leaves[..1])
  prove leaves == leaves[..1] + leaves[1..]
  sides + leaves[1..]
}

// The break that a leaf would have, if it's marked on its side b alone.
fn break_at_mark(leaf: Leaf, marks: SheetMarks) -> Break? {
  (from, back) = (leaf.name(), (try leaf.second).scan)
  if leaf.is_turned or back.side != :verso or marks.has(from) or not marks.has(back.name) {
    return none
  }

  Break { kind: :within_leaf, from, to: back.name }
}

// Where a front has no catchword, an opening that was skipped between two gatherings only shows as
// a shortfall in one and a mark on a side b in the next.
pub fn breaks_at_marks(assessed: Assessment, shortfalls: [Break]) -> List<Break> {
  claim every found in result { found.kind == :within_leaf }
  claim every found in result {
    any leaf in assessed.book.reading { leaf.has_scan(found.from) and leaf.has_scan(found.to) }
  }

  (leaves, marks) = (assessed.book.reading, place_marks(assessed))
  shortfalls.filter_map(short => {
    next = try leaves.get((try find_leaf(leaves, short.to)) + 1)
    if next.inner_link() == :unchecked { break_at_mark(next, marks) } else { none }
  })
}

spec fn is_known(gap: Break, names: [Text], gaps: Set<Break>) -> Bool {
  gaps.has(gap) or (names.has(gap.from) and names.has(gap.to))
}

pub spec fn are_explained(slots: [Slot], names: [Text], gaps: Set<Break>) -> Bool {
  every slot in slots {
    if slot is :missing(gap) { is_known(gap, names, gaps) }
  }
}

fn lay_out(
  leaves: [Leaf],
  stretch: Stretch,
  assessed: Assessment,
  is_start_explained: Bool,
) -> (Basis, List<List<Slot>>) {
  require 0 <= stretch.start < stretch.end <= leaves.size
  claim every slots in result.1 { fits(slots.size, stretch.sheets, result.0) }
  claim every slots in result.1 { are_explained(slots, names_in(leaves), assessed.gaps) }
  claim result.1.flat_map(slots => drawn_on(slots)) == names_in(leaves[stretch.start..stretch.end])

  (gaps, size, room) = (assessed.gaps, 2 * stretch.sheets, stretch.room())
  if stretch.is_counted() {
    var (present, vacancies) = survey(leaves, stretch, gaps, room, is_start_explained)
    vacancies.append(edge_vacancies(leaves, stretch, assessed, present.size, vacancies.is_empty()))
    vacancies.sort_by(vacancy => vacancy.before)
    return (:counted, [filled(present, vacancies, share_out(vacancies, present.size, size))])
  }

  // One or two single leaves may have been tipped in. Any more, and a mark has been left out.
  if stretch.is_marked and room >= -2 {
    return (:overfull, [survey(leaves, stretch, gaps, 0, is_start_explained).0])
  }

  (present, vacancies) = survey(leaves, stretch, gaps, leaves.size, is_start_explained)
  slots = filled(present, vacancies, vacancies.map(vacancy => vacancy.least))
  (:assumed, in_groups(slots, size))
}

// The last group is made up with unused slots.
fn in_groups(slots: [Slot], size: Int) -> List<List<Slot>> {
  require size > 0
  claim result.flat_map(group => drawn_on(group)) == drawn_on(slots)
  claim every group in result { group.size == size }
  claim every group in result {
    every slot in group { slot == :unused or slots.has(slot) }
  }

  var groups = List<List<Slot>>(), start = 0
  while start < slots.size {
    end = min(start + size, slots.size)
    padding = List.filled(size - (end - start), Slot.unused)
    prove drawn_on(padding) == []
    groups.push(slots[start..end] + padding)
    start = end
  }

  groups
}

// Returns the slots of the leaves that were scanned, and the gaps before them or after the book's
// last. Two scans with a gap between them aren't one leaf after all, so they take a slot each while
// there's `room`.
fn survey(
  leaves: [Leaf],
  stretch: Stretch,
  gaps: Set<Break>,
  room: Int,
  is_start_explained: Bool,
) -> (List<Slot>, List<Vacancy>) {
  require 0 <= stretch.start < stretch.end <= leaves.size
  claim drawn_on(result.0) == names_in(leaves[stretch.start..stretch.end])
  claim every slot in result.0 { slot is :scanned(_, _) }
  claim 0 <= result.0.size - (stretch.end - stretch.start) <= max(room, 0)
  claim every vacancy in result.1 { vacancy.least >= 0 }
  claim if stretch.end == leaves.size and gap_at_end(leaves, gaps) is not none {
    not result.1.is_empty()
  }

  claim every vacancy in result.1 { vacancy.gap is some(gap) and gaps.has(gap) }

  var present = List<Slot>(), vacancies = List<Vacancy>(), splits = 0
  for at in stretch.start..stretch.end {
    invariant 0 <= splits <= max(room, 0) and present.size == at - stretch.start + splits
    invariant drawn_on(present) == names_in(leaves[stretch.start..at])

    // In a gathering that's counted, a jump is drawn afterwards, with just its number of leaves.
    if gap_before(leaves, at, gaps) is some(gap)
        and (gap.kind != :jump or not stretch.is_counted()) {
      least = if at == stretch.start and is_start_explained { 0 } else { 1 }
      vacancies.push(Vacancy { before: present.size, gap, least })
    }

    is_whole = leaves[at].second is not none
    if is_whole and splits < room and gap_inside(leaves, at, gaps) is some(gap) {
      present.append([:scanned(gap.from, none), :scanned(none, gap.to)])
      splits += 1
    } else {
      present.push(slot_of(leaves[at]))
    }
  }

  if stretch.end == leaves.size and gap_at_end(leaves, gaps) is some(gap) {
    vacancies.push(Vacancy { before: present.size, gap, least: 1 })
  }

  (present, vacancies)
}

fn slot_of(leaf: Leaf) -> Slot {
  (first, last) = (leaf.first_page().scan.name, leaf.last_page().scan.name)
  match leaf.missing_side() {
    some(:recto) => :scanned(none, last)
    some(_) => :scanned(first, none)
    none => :scanned(first, last)
  }
}

// Leaves may also be absent from a gathering's end, or from the very start of the book. If no
// catchword fails anywhere, the shortfall is itself a break, unless it's the book that ends early.
fn edge_vacancies(
  leaves: [Leaf],
  stretch: Stretch,
  assessed: Assessment,
  count: Int,
  has_no_gap: Bool,
) -> List<Vacancy> {
  require 0 <= stretch.start < stretch.end <= leaves.size
  claim every vacancy in result { vacancy.least == 0 }

  // There's always somewhere for a shortfall to go.
  claim if has_no_gap and (stretch.end < leaves.size or gap_at_end(leaves, assessed.gaps) is none) {
    not result.is_empty()
  }

  claim every vacancy in result {
    if vacancy.gap is some(gap) { is_known(gap, names_in(leaves), assessed.gaps) }
  }

  proof scans_are_named(leaves, stretch.start)
  proof scans_are_named(leaves, stretch.end - 1)
  short = Break {
    kind: :short_gathering,
    from: leaves[stretch.start].first_page().scan.name,
    to: leaves[stretch.end - 1].last_page().scan.name,
  }

  if stretch.end == leaves.size and could_hide_a_gap(leaves, stretch, assessed.excused) {
    return [Vacancy { before: count, gap: short }]
  }

  // A booklet whose only gap is at its end hasn't lost its first leaves as well.
  gaps = assessed.gaps
  stops_early =
    stretch.end == leaves.size and gaps.size == 1 and gap_at_end(leaves, gaps) is not none
  var vacancies = List<Vacancy>()
  if stretch.start == 0 and not stops_early { vacancies.push(Vacancy { before: 0, gap: short }) }
  if stretch.end == leaves.size {
    if gap_at_end(leaves, gaps) is none { vacancies.push(Vacancy { before: count, gap: none }) }
  } else if break_at_seam(leaves, stretch.end) is some(gap) and gaps.has(gap) {
    vacancies.push(Vacancy { before: count, gap })
  } else if has_no_gap and stretch.start > 0 {
    vacancies.push(Vacancy { before: count, gap: short })
  }

  vacancies
}

fn could_hide_a_gap(leaves: [Leaf], stretch: Stretch, excused: [Break]) -> Bool {
  links = links_around(leaves, stretch.start, stretch.end, excused)
  links.has(:unchecked) and not links.has(:differs)
}

fn filled(present: [Slot], vacancies: [Vacancy], counts: [Int]) -> List<Slot> {
  proved require counts.size == vacancies.size and counts.all(count => count >= 0)
  claim result.size == present.size + counts.sum()
  claim drawn_on(result) == drawn_on(present)
  claim every slot in result {
    if slot is :missing(gap) {
      present.has(slot) or vacancies.any(vacancy => vacancy.gap == gap)
    }
  }

  var slots = present.list()
  for index, vacancy in reverse vacancies {
    slot: Slot = if vacancy.gap is some(gap) { :missing(gap) } else { :unused }
    for _ in 0..counts[index] { slots.insert(vacancy.before, slot) }
  }

  slots
}
