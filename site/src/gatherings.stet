// Lays the leaves out in gatherings of folded sheets, and works out where absent leaves would be.
import ./book { Book }
import ./breaks {
  Break, break_at_end, break_at_seam, break_in_leaf, break_on, jump_before, links_around,
}
import ./leaves { Leaf, Page, names_in, scans_are_named }
import ./numbering { course_after }
import ./scans { Sheets }
import ./shortfall { Opening, share_out }

// Most Arabic books are made of gatherings of five sheets.
const usual_sheets = 5

// A slot is one half of a folded sheet. It's `unused` if the book ends before it.
pub type Slot = scanned(front: Text?, back: Text?) | missing(Break) | unused

// Only a counted gathering is evidence. An overfull one has more leaves than its sheets can hold,
// and an assumed one wasn't marked in the list.
pub type Basis = counted | overfull | assumed

pub type Gathering {
  pub readonly number: Int,
  pub readonly sheets: Sheets,
  pub readonly basis: Basis,
  pub readonly slots: List<Slot>,
}
  claim fits(@slots.size, @sheets, @basis)

// Every sheet has a slot for each half, and only an overfull gathering has any others.
pub spec fn fits(slots: Int, sheets: Int, basis: Basis) -> Bool {
  if basis == :overfull { slots > 2 * sheets } else { slots == 2 * sheets }
}

// The other half of the same sheet. A leaf that's too many for its gathering has none.
pub fn Gathering.partner(self, slot: Int) -> Int? {
  if slot >= 2 * @sheets { none } else { 2 * @sheets - 1 - slot }
}

pub fn Gathering.slots_missing_at(self, gap: Break) -> List<Int> {
  List.filled_by(@slots.size, at => at).filter(at => @slots[at] == :missing(gap))
}

pub fn Gathering.holds(self, scan: Str) -> Bool { @slots.any(slot => slot.holds(scan)) }

pub fn Gathering.has_break(self, found: Break) -> Bool { @holds(found.from) and @holds(found.to) }

// Takes a slot that has no scan, and puts it `before` another as a leaf that's absent at `gap`.
pub fn move_absent(
  edit gatherings: List<Gathering>,
  at: Size,
  slot: Size,
  before: Size,
  gap: Break,
) {
  require gap.kind != :short_gathering
  claim drawn_in(gatherings) == drawn_in(old gatherings)
  claim every short: Break {
    if has_shortfall(gatherings, short) { has_shortfall(old gatherings, short) }
  }

  gatherings[at].move_absent(slot, before, gap)
}

fn Gathering.move_absent(edit self, slot: Size, before: Size, gap: Break) {
  require slot < @slots.size and before <= @slots.size and @slots[slot] is not :scanned(_, _)
  claim drawn_on(@slots) == drawn_on(old @slots)
  claim every it in @slots { it == :missing(gap) or (old @slots).has(it) }

  others = @slots[..slot] + @slots[slot + 1..]
  at = if before > slot { before - 1 } else { before }
  prove drawn_on(others) == drawn_on(@slots)
  @slots = others[..at] + [Slot.missing(gap)] + others[at..]
}

pub spec fn has_shortfall(gatherings: [Gathering], gap: Break) -> Bool {
  gap.kind == :short_gathering and gatherings.any(it => it.slots.has(:missing(gap)))
}

pub fn Slot.scans(self) -> List<Text> {
  if self is :scanned(front, back) { [front, back].filter_map(name => name) } else { [] }
}

pub fn Slot.holds(self, scan: Str) -> Bool {
  self is :scanned(front, back) and (front == scan or back == scan)
}

// The scans that the diagrams show, from the front of the first leaf to the back of the last.
pub spec fn drawn_in(gatherings: [Gathering]) -> [Text] {
  gatherings.flat_map(gathering => drawn_on(gathering.slots))
}

spec fn drawn_on(slots: [Slot]) -> [Text] {
  slots.flat_map(slot => match slot {
    :scanned(some(front), some(back)) => [front, back]
    :scanned(some(only), none) | :scanned(none, some(only)) => [only]
    else => []
  })
}

pub spec fn has_slot(gatherings: [Gathering], scan: Str) -> Bool {
  gatherings.any(gathering => gathering.holds(scan))
}

pub proof fn drawn_scans_have_slots(gatherings: [Gathering], scan: Text) {
  claim if drawn_in(gatherings).has(scan) { has_slot(gatherings, scan) }

  if gatherings.last() is some(last) {
    drawn_scans_have_slots(gatherings[..gatherings.size - 1], scan)
  }
}

pub proof fn held_scans_are_drawn(gatherings: [Gathering], at: Int, scan: Text) {
  require 0 <= at < gatherings.size and gatherings[at].holds(scan)
  claim drawn_in(gatherings).has(scan)

  prove drawn_on(gatherings[at].slots).has(scan)
}

spec fn is_known(gap: Break, names: [Text], gaps: Set<Break>) -> Bool {
  gaps.has(gap) or (names.has(gap.from) and names.has(gap.to))
}

pub spec fn are_explained(slots: [Slot], names: [Text], gaps: Set<Break>) -> Bool {
  every slot in slots {
    if slot is :missing(gap) { is_known(gap, names, gaps) }
  }
}

// The leaves from one mark in the list to the next.
data Stretch { start: Int, end: Int, sheets: Sheets, is_marked: Bool }

// How many more leaves its sheets could hold.
fn Stretch.room(self) -> Int { 2 * @sheets - (@end - @start) }

fn Stretch.is_counted(self) -> Bool { @is_marked and @room() >= 0 }

// The leaves of a gathering that has its sheets typed. It has `extra` leaves more than those sheets
// can hold, and `has_break` if a catchword fails in it or at either end. If it has too many, an
// excused catchword inside it isn't such a break.
pub data Count { start: Int, end: Int, extra: Int, has_break: Bool }

// Counts the book as it stands, since the counts help to decide which repairs are proposed.
pub fn count_leaves(
  book: Book,
  gaps: Set<Break>,
  judged: [Break],
  excused: [Break],
) -> List<Count> {
  stretches(book.reading, marks_in(book, gaps, judged)).filter(it => it.is_marked).map(it => Count {
    start: it.start,
    end: it.end,
    extra: -it.room(),
    has_break: has_failing_link(book.reading, it, excused),
  })
}

fn has_failing_link(leaves: [Leaf], stretch: Stretch, excused: [Break]) -> Bool {
  own = leaves[stretch.start..stretch.end]
  inside = excused.filter(it => {
    stretch.room() < 0 and [it.from, it.to].all(scan => own.any(leaf => leaf.has_scan(scan)))
  })

  links_around(leaves, stretch.start, stretch.end, inside).has(:differs)
}

// `gaps` are the breaks at which leaves may be absent. The `judged` ones may have been filled
// since, and nothing is absent at the `excused` ones.
pub fn gather(
  book: Book,
  gaps: Set<Break>,
  judged: [Break] = [],
  excused: [Break] = [],
) -> List<Gathering> {
  claim drawn_in(result) == names_in(book.reading)

  // The break at which a leaf is absent was either given, or is between two of the book's scans.
  claim every gathering in result { are_explained(gathering.slots, names_in(book.reading), gaps) }

  marks = marks_in(book, gaps, judged)
  leaves = parted_at_marks(book.reading, marks, gaps)
  var gatherings = List<Gathering>()
  all = stretches(leaves, marks)
  for index, stretch in all {
    invariant drawn_in(gatherings) == names_in(leaves[..covered_by(all[..index])])

    // A gap between two gatherings may already have been put down to the earlier one.
    is_start_explained = gatherings.last()?.slots.last() is some(:missing(_))
    (basis, groups) = lay_out(leaves, stretch, gaps, excused, is_start_explained)
    spec earlier = drawn_in(gatherings)
    for at, slots in groups {
      invariant drawn_in(gatherings) == earlier + groups[..at].flat_map(it => drawn_on(it))

      gatherings.push(Gathering {
        number: gatherings.size + 1,
        sheets: stretch.sheets,
        basis,
        slots,
      })
    }
  }

  gatherings
}

// If a gathering starts at a side b with a gap before it, the side a that was scanned with it is on
// the last leaf of the gathering before, unless that's complete without it.
fn parted_at_marks(leaves: [Leaf], marks: Marks, gaps: Set<Break>) -> List<Leaf> {
  claim names_in(result) == names_in(leaves)

  var parted = List<Leaf>(), is_after_full = false
  all = stretches(leaves, marks)
  for index, stretch in all {
    invariant names_in(parted) == names_in(leaves[..covered_by(all[..index])])

    own = leaves[stretch.start..stretch.end]
    if not is_after_full and break_at_mark(own[0], marks) is some(gap) and gaps.has(gap) {
      parted.append(with_first_parted(own))
    } else {
      parted.extend(own)
    }

    is_after_full = stretch.is_marked and stretch.room() == 0
  }

  parted
}

// The same leaves, with each side of the first as a leaf of its own.
fn with_first_parted(leaves: [Leaf]) -> List<Leaf> {
  require not leaves.is_empty()
  claim names_in(result) == names_in(leaves)

  sides = leaves[0].pages().map(page => Leaf { first: page, second: none })
  prove names_in(sides) == names_in(leaves[..1])
  prove leaves == leaves[..1] + leaves[1..]
  sides + leaves[1..]
}

// The break that a leaf would have, if it's marked on its side b alone.
fn break_at_mark(leaf: Leaf, marks: Marks) -> Break? {
  (from, back) = (leaf.name(), (try leaf.second).scan)
  if leaf.is_turned or back.side != :verso or marks.has(from) or not marks.has(back.name) {
    return none
  }

  Break { kind: :within_leaf, from, to: back.name }
}

// Where a front has no catchword, an opening that was skipped between two gatherings only shows as
// a shortfall in one and a mark on a side b in the next.
pub fn breaks_at_marks(
  book: Book,
  shortfalls: [Break],
  gaps: Set<Break>,
  judged: [Break],
) -> List<Break> {
  claim every found in result { found.kind == :within_leaf }
  claim every found in result {
    any leaf in book.reading { leaf.has_scan(found.from) and leaf.has_scan(found.to) }
  }

  (leaves, marks) = (book.reading, marks_in(book, gaps, judged))
  shortfalls.filter_map(short => {
    next = try leaves.get((try leaves.find_where(leaf => leaf.has_scan(short.to))) + 1)
    if next.inner_link() == :unchecked { break_at_mark(next, marks) } else { none }
  })
}

spec fn covered_by(stretches: [Stretch]) -> Int { stretches.last()?.end else 0 }

fn stretches(leaves: [Leaf], marks: Marks) -> List<Stretch> {
  // Each starts where the one before it ends, and the last ends with the book.
  claim every at, it in result {
    0 <= it.start < it.end <= leaves.size and it.start == covered_by(result[..at])
  }

  claim covered_by(result) == leaves.size

  on_leaves = leaves.map(leaf => mark_of(leaf, marks))
  first_mark = on_leaves.filter_map(mark => mark).first() else usual_sheets
  var found = List<Stretch>()
  for at, mark in on_leaves {
    invariant covered_by(found) == at

    if mark is none and edit found.last() is some(current) {
      current.end += 1
    } else {
      found.push(Stretch {
        start: at,
        end: at + 1,
        sheets: mark else first_mark,
        is_marked: mark is not none,
      })
    }
  }

  found
}

// The number of sheets on each scan that starts a gathering, by the scan's name.
type Marks = Map<Text, Sheets>

// A mark may have been typed on a copy that has since been set aside, or on a leaf that others have
// since been put before.
fn marks_in(book: Book, gaps: Set<Break>, judged: [Break]) -> Marks {
  var marks = Marks()
  for leaf in book.reading {
    for page in leaf.pages() {
      if page.scan.sheets is some(sheets) { marks[page.scan.name] = sheets }
    }
  }

  for spare in book.set_aside {
    for page in spare.pages() {
      sheets = page.scan.sheets else continue
      heir = heir_of(book, spare, page) else continue
      _ = marks.get_or_insert(heir, sheets)
    }
  }

  as_scanned = List.filled_by(book.paired.size, at => gap_as_scanned(book.paired, at))
  former_gaps = judged + as_scanned.filter_map(gap => gap)
  take_in_first_leaves(edit marks, book, gaps, former_gaps)
  for at, leaf in book.reading {
    if mark_of(leaf, marks) is none { continue }
    for start in starts_of_new_leaves(book.reading, former_gaps, at) {
      take_in_new_leaves(edit marks, book.reading, gaps, start, at)
    }
  }

  marks
}

// Where the leaves start that have been put before this one, to fill a gap or because they were
// scanned backwards with it.
fn starts_of_new_leaves(leaves: [Leaf], former_gaps: [Break], at: Size) -> List<Int> {
  var starts = List<Int>()
  for gap in former_gaps {
    if gap.kind is not :between_leaves | :jump or not leaves[at].has_scan(gap.to) { continue }
    starts.push((leaves.find_where(it => it.has_scan(gap.from)) else continue) + 1)
  }

  if leaves[at].is_turned {
    starts.push((leaves[..at].find_last_where(it => not it.is_turned) else -1) + 1)
  }

  starts
}

// The first gathering starts with the leaves that were moved before its mark, as far as it has
// room. Leaves that were typed there may not be part of it, so it takes them all or none.
fn take_in_first_leaves(edit marks: Marks, book: Book, gaps: Set<Break>, former_gaps: [Break]) {
  (leaves, all) = (book.reading, stretches(book.reading, marks))
  [lead, own, ..] = all else return
  if lead.is_marked and (lead.sheets != own.sheets or lead.room() <= 0) { return }
  room = room_in(leaves, former_gaps, all[1..])
  var first = own.start, left = room
  while first > 0 and is_scanned_after(book, leaves[first - 1], leaves[own.start]) {
    left -= 1 + Int(gap_before(leaves, first, gaps) is not none)
    if left < 0 { break }
    first -= 1
  }

  // A gap at its end is the next gathering's, if that's short.
  is_next_full = all.size > 2 and room_in(leaves, former_gaps, all[2..]) <= room - own.room()
  has_gap = (is_next_full and gap_before(leaves, own.end, gaps) is not none)
    or List.filled_by(own.end - own.start, offset => own.start + offset).any(at => {
      gap_inside(leaves, at, gaps) is not none
        or (at > own.start and gap_before(leaves, at, gaps) is not none)
    })

  if not has_gap
      and own.start <= room
      and List.filled_by(first, at => at + 1).all(at => runs_on_into(leaves, at, gaps))
      and (not lead.is_marked or first_short(leaves[..=own.start], former_gaps) == own.start) {
    first = 0
  }

  // Leaves that have a mark of their own stay a gathering, unless they all join.
  if first == 0 or not lead.is_marked { move_mark(edit marks, leaves, own.start, first) }
}

// The room in the first of these stretches, once the next has taken the new leaves at its end.
fn room_in(leaves: [Leaf], former_gaps: [Break], all: [Stretch]) -> Int {
  [own, next, ..] = all else return all[0].room()
  start = starts_of_new_leaves(leaves, former_gaps, next.start).min() else next.start
  new_leaves = next.start - max(start, own.start + 1)
  if new_leaves <= 0 { return own.room() }
  own.room() + room_in(leaves, former_gaps, all[1..]).clamp(0, new_leaves)
}

fn is_scanned_after(book: Book, leaf: Leaf, other: Leaf) -> Bool {
  book.paired.last_where(it => it.name() == leaf.name() or it.name() == other.name())?.name()
    == leaf.name()
}

fn runs_on_into(leaves: [Leaf], at: Size, gaps: Set<Break>) -> Bool {
  is_checked = leaves[at - 1].link_to(leaves[at]) != :unchecked
  (is_checked and gap_before(leaves, at, gaps) is none) or course_after(leaves, at - 1) == :run_on
}

// The leaf that a gathering started from when it was judged to be short. Any before it came later.
fn first_short(leaves: [Leaf], judged: [Break]) -> Size? {
  judged
    .filter(gap => gap.kind == :short_gathering)
    .filter_map(gap => leaves.find_where(leaf => leaf.has_scan(gap.from)))
    .first()
}

fn move_mark(edit marks: Marks, leaves: [Leaf], from: Size, to: Size) {
  if from == to { return }
  sheets = mark_of(leaves[from], marks) else panic("a gathering starts there")
  marks.retain((name, _) => not leaves[from].has_scan(name))
  marks[leaves[to].name()] = sheets
}

// A catchword fails before this leaf, or its number is more than one after the last.
fn gap_as_scanned(leaves: [Leaf], at: Size) -> Break? {
  if break_at_seam(leaves, at) is some(gap) { return gap }
  rise = (try leaves[at].number()) - (try leaves.get(at - 1)?.number())
  if rise > 1 { jump_before(leaves, at) } else { none }
}

// The leaves from `start` to `end` have been put into a gap, and a mark follows them. Its gathering
// starts with the ones that the gathering before has no room for, or with one that has its mark
// too.
fn take_in_new_leaves(edit marks: Marks, leaves: [Leaf], gaps: Set<Break>, start: Int, end: Int) {
  [.., earlier, own] = stretches(leaves, marks).filter(it => it.start <= end) else return
  if own.start != end or not earlier.is_marked { return }
  is_same_gathering = earlier.start >= start
    and earlier.sheets == own.sheets
    and end - earlier.start <= own.room()
    and earlier.room() > 0

  // Each gap that it still has takes up at least a leaf of its room.
  var room = earlier.room()
  for at in earlier.start + 1..start {
    if gap_before(leaves, at, gaps) is not none { room -= 1 }
  }

  first = if is_same_gathering { earlier.start } else { end + room }
  if start <= first < end { move_mark(edit marks, leaves, end, first) }
}

// The scan that stands for a page that's set aside. Several fronts may open with the same word, and
// then it's the one on a copy of the whole leaf, or else the one that was scanned nearest to it.
fn heir_of(book: Book, spare: Leaf, page: Page) -> Text? {
  leaves = book.paired
  own = leaves.find_where(leaf => leaf.name() == spare.name()) else panic("every leaf was paired")
  at = try List
    .filled_by(leaves.size, at => at)
    .filter(at => leaves[at].has_words_of(page) or is_copy(leaves[at], spare))
    .filter(at => book.set_aside.all(other => other.name() != leaves[at].name()))
    .min_by(at => (not is_copy(leaves[at], spare), (at - own).abs()))

  leaves[at].pages().first_where(it => it.stands_for(page))?.scan.name
}

fn is_copy(leaf: Leaf, spare: Leaf) -> Bool {
  leaf.repeats(spare) or leaf.is_numbered_copy_of(spare)
}

fn mark_of(leaf: Leaf, marks: Marks) -> Sheets? {
  marks.get(leaf.name()) else marks.get(try leaf.second?.scan.name)
}

fn lay_out(
  leaves: [Leaf],
  stretch: Stretch,
  gaps: Set<Break>,
  excused: [Break],
  is_start_explained: Bool,
) -> (Basis, List<List<Slot>>) {
  require 0 <= stretch.start < stretch.end <= leaves.size
  claim every slots in result.1 { fits(slots.size, stretch.sheets, result.0) }
  claim every slots in result.1 { are_explained(slots, names_in(leaves), gaps) }
  claim result.1.flat_map(slots => drawn_on(slots)) == names_in(leaves[stretch.start..stretch.end])

  (size, room) = (2 * stretch.sheets, stretch.room())
  if stretch.is_counted() {
    var (present, openings) = survey(leaves, stretch, gaps, room, is_start_explained)
    openings.append(
      edge_openings(leaves, stretch, gaps, excused, present.size, openings.is_empty())
    )
    openings.sort_by(opening => opening.before)
    return (:counted, [filled(present, openings, share_out(openings, present.size, size))])
  }

  // One or two single leaves may have been tipped in. Any more, and a mark has been left out.
  if stretch.is_marked and room >= -2 {
    return (:overfull, [survey(leaves, stretch, gaps, 0, is_start_explained).0])
  }

  (present, openings) = survey(leaves, stretch, gaps, leaves.size, is_start_explained)
  slots = filled(present, openings, openings.map(opening => opening.least))
  (:assumed, in_groups(slots, size))
}

// The last group is made up with unused slots.
fn in_groups(slots: [Slot], size: Int) -> List<List<Slot>> {
  require size > 0
  claim result.flat_map(group => drawn_on(group)) == drawn_on(slots)
  claim every group in result { group.size == size }
  claim every group in result {
    every slot in group { slot == :unused or slots.has(slot) }
  }

  var groups = List<List<Slot>>(), start = 0
  while start < slots.size {
    end = min(start + size, slots.size)
    padding = List.filled(size - (end - start), Slot.unused)
    prove drawn_on(padding) == []
    groups.push(slots[start..end] + padding)
    start = end
  }

  groups
}

// Returns the slots of the leaves that were scanned, and the gaps before them or after the book's
// last. Two scans with a gap between them aren't one leaf after all, so they take a slot each while
// there's `room`.
fn survey(
  leaves: [Leaf],
  stretch: Stretch,
  gaps: Set<Break>,
  room: Int,
  is_start_explained: Bool,
) -> (List<Slot>, List<Opening>) {
  require 0 <= stretch.start < stretch.end <= leaves.size
  claim drawn_on(result.0) == names_in(leaves[stretch.start..stretch.end])
  claim every slot in result.0 { slot is :scanned(_, _) }
  claim 0 <= result.0.size - (stretch.end - stretch.start) <= max(room, 0)
  claim every opening in result.1 { opening.least >= 0 }
  claim if stretch.end == leaves.size and gap_at_end(leaves, gaps) is not none {
    not result.1.is_empty()
  }

  claim every opening in result.1 { opening.gap is some(gap) and gaps.has(gap) }

  var present = List<Slot>(), openings = List<Opening>(), splits = 0
  for at in stretch.start..stretch.end {
    invariant 0 <= splits <= max(room, 0) and present.size == at - stretch.start + splits
    invariant drawn_on(present) == names_in(leaves[stretch.start..at])

    // In a gathering that's counted, a jump is drawn afterwards, with just its number of leaves.
    if gap_before(leaves, at, gaps) is some(gap)
        and (gap.kind != :jump or not stretch.is_counted()) {
      least = if at == stretch.start and is_start_explained { 0 } else { 1 }
      openings.push(Opening { before: present.size, gap, least })
    }

    is_whole = leaves[at].second is not none
    if is_whole and splits < room and gap_inside(leaves, at, gaps) is some(gap) {
      present.append([:scanned(gap.from, none), :scanned(none, gap.to)])
      splits += 1
    } else {
      present.push(slot_of(leaves[at]))
    }
  }

  if stretch.end == leaves.size and gap_at_end(leaves, gaps) is some(gap) {
    openings.push(Opening { before: present.size, gap, least: 1 })
  }

  (present, openings)
}

fn gap_before(leaves: [Leaf], at: Size, gaps: Set<Break>) -> Break? {
  if break_at_seam(leaves, at) is some(gap) and gaps.has(gap) { return gap }
  if at > 0 and gaps.has(jump_before(leaves, at)) { jump_before(leaves, at) } else { none }
}

fn gap_inside(leaves: [Leaf], at: Size, gaps: Set<Break>) -> Break? {
  if break_in_leaf(leaves, at) is some(gap) and gaps.has(gap) { return gap }
  opening = break_on(leaves[at], :within_leaf)
  if gaps.has(opening) { opening } else { none }
}

fn gap_at_end(leaves: [Leaf], gaps: Set<Break>) -> Break? {
  gap = try break_at_end(leaves)
  if gaps.has(gap) { gap } else { none }
}

fn slot_of(leaf: Leaf) -> Slot {
  (first, last) = (leaf.first_page().scan.name, leaf.last_page().scan.name)
  match leaf.missing_side() {
    some(:recto) => :scanned(none, last)
    some(_) => :scanned(first, none)
    none => :scanned(first, last)
  }
}

// Leaves may also be absent from a gathering's end, or from the very start of the book. If no
// catchword fails anywhere, the shortfall is itself a break, unless it's the book that ends early.
fn edge_openings(
  leaves: [Leaf],
  stretch: Stretch,
  gaps: Set<Break>,
  excused: [Break],
  count: Int,
  has_no_gap: Bool,
) -> List<Opening> {
  require 0 <= stretch.start < stretch.end <= leaves.size
  claim every opening in result { opening.least == 0 }

  // There's always somewhere for a shortfall to go.
  claim if has_no_gap and (stretch.end < leaves.size or gap_at_end(leaves, gaps) is none) {
    not result.is_empty()
  }

  claim every opening in result {
    if opening.gap is some(gap) { is_known(gap, names_in(leaves), gaps) }
  }

  proof scans_are_named(leaves, stretch.start)
  proof scans_are_named(leaves, stretch.end - 1)
  short = Break {
    kind: :short_gathering,
    from: leaves[stretch.start].first_page().scan.name,
    to: leaves[stretch.end - 1].last_page().scan.name,
  }

  if stretch.end == leaves.size and could_hide_a_gap(leaves, stretch, excused) {
    return [Opening { before: count, gap: short }]
  }

  // A booklet whose only gap is at its end hasn't lost its first leaves as well.
  stops_early =
    stretch.end == leaves.size and gaps.size == 1 and gap_at_end(leaves, gaps) is not none
  var openings = List<Opening>()
  if stretch.start == 0 and not stops_early { openings.push(Opening { before: 0, gap: short }) }
  if stretch.end == leaves.size {
    if gap_at_end(leaves, gaps) is none { openings.push(Opening { before: count, gap: none }) }
  } else if break_at_seam(leaves, stretch.end) is some(gap) and gaps.has(gap) {
    openings.push(Opening { before: count, gap })
  } else if has_no_gap and stretch.start > 0 {
    openings.push(Opening { before: count, gap: short })
  }

  openings
}

fn could_hide_a_gap(leaves: [Leaf], stretch: Stretch, excused: [Break]) -> Bool {
  links = links_around(leaves, stretch.start, stretch.end, excused)
  links.has(:unchecked) and not links.has(:differs)
}

fn filled(present: [Slot], openings: [Opening], counts: [Int]) -> List<Slot> {
  proved require counts.size == openings.size and counts.all(count => count >= 0)
  claim result.size == present.size + counts.sum()
  claim drawn_on(result) == drawn_on(present)
  claim every slot in result {
    if slot is :missing(gap) {
      present.has(slot) or openings.any(opening => opening.gap == gap)
    }
  }

  var slots = present.list()
  for index, opening in reverse openings {
    slot: Slot = if opening.gap is some(gap) { :missing(gap) } else { :unused }
    for _ in 0..counts[index] { slots.insert(opening.before, slot) }
  }

  slots
}
