// Decides which leaf each gathering starts with. That's where Sheets was typed, unless the leaves
// have been rearranged or added to since.
import ./book { Book }
import ./breaks { Break, break_at_seam, gap_before, gap_inside, jump_before }
import ./leaves { Leaf, Page }
import ./numbering { course_after }
import ./scans { Sheets }

// Most Arabic books are made of gatherings of five sheets.
const usual_sheets = 5

// The number of sheets on each scan that starts a gathering, by the scan's name.
pub type SheetMarks = Map<Text, Sheets>

fn mark_of(leaf: Leaf, marks: SheetMarks) -> Sheets? {
  marks.get(leaf.name()) else marks.get(try leaf.second?.scan.name)
}

// The leaves from one mark in the list to the next.
pub data Stretch { start: Int, end: Int, sheets: Sheets, is_marked: Bool }

// How many more leaves its sheets could hold.
pub fn Stretch.room(self) -> Int { 2 * @sheets - (@end - @start) }

pub fn Stretch.is_counted(self) -> Bool { @is_marked and @room() >= 0 }

pub spec fn covered_by(stretches: [Stretch]) -> Int { stretches.last()?.end else 0 }

pub fn stretches(leaves: [Leaf], marks: SheetMarks) -> List<Stretch> {
  // Each starts where the one before it ends, and the last ends with the book.
  claim every at, it in result {
    0 <= it.start < it.end <= leaves.size and it.start == covered_by(result[..at])
  }

  claim covered_by(result) == leaves.size

  on_leaves = leaves.map(leaf => mark_of(leaf, marks))
  first_mark = on_leaves.filter_map(mark => mark).first() else usual_sheets
  var found = List<Stretch>()
  for at, mark in on_leaves {
    invariant covered_by(found) == at

    if mark is none and edit found.last() is some(current) {
      current.end += 1
    } else {
      found.push(Stretch {
        start: at,
        end: at + 1,
        sheets: mark else first_mark,
        is_marked: mark is not none,
      })
    }
  }

  found
}

// A mark may have been typed on a copy that has since been set aside, or on a leaf that others have
// since been put before.
pub fn marks_in(book: Book, gaps: Set<Break>, judged: [Break]) -> SheetMarks {
  var marks = SheetMarks()
  for leaf in book.reading {
    for page in leaf.pages() {
      if page.scan.sheets is some(sheets) { marks[page.scan.name] = sheets }
    }
  }

  for spare in book.set_aside {
    for page in spare.pages() {
      sheets = page.scan.sheets else continue
      heir = heir_of(book, spare, page) else continue
      _ = marks.get_or_insert(heir, sheets)
    }
  }

  as_scanned = List.filled_by(book.paired.size, at => gap_as_scanned(book.paired, at))
  former_gaps = judged + as_scanned.filter_map(gap => gap)
  take_in_first_leaves(edit marks, book, gaps, former_gaps)
  for at, leaf in book.reading {
    if mark_of(leaf, marks) is none { continue }
    for start in starts_of_new_leaves(book.reading, former_gaps, at) {
      take_in_new_leaves(edit marks, book.reading, gaps, start, at)
    }
  }

  marks
}

// Where the leaves start that have been put before this one, to fill a gap or because they were
// scanned backwards with it.
fn starts_of_new_leaves(leaves: [Leaf], former_gaps: [Break], at: Size) -> List<Int> {
  var starts = List<Int>()
  for gap in former_gaps {
    if gap.kind is not :between_leaves | :jump or not leaves[at].has_scan(gap.to) { continue }
    starts.push((leaves.find_where(it => it.has_scan(gap.from)) else continue) + 1)
  }

  if leaves[at].is_turned {
    starts.push((leaves[..at].find_last_where(it => not it.is_turned) else -1) + 1)
  }

  starts
}

// The first gathering starts with the leaves that were moved before its mark, as far as it has
// room. Leaves that were typed there may not be part of it, so it takes them all or none.
fn take_in_first_leaves(
  edit marks: SheetMarks,
  book: Book,
  gaps: Set<Break>,
  former_gaps: [Break],
) {
  (leaves, all) = (book.reading, stretches(book.reading, marks))
  [lead, own, ..] = all else return
  if lead.is_marked and (lead.sheets != own.sheets or lead.room() <= 0) { return }
  room = room_in(leaves, former_gaps, all[1..])
  var first = own.start, left = room
  while first > 0 and is_scanned_after(book, leaves[first - 1], leaves[own.start]) {
    left -= 1 + Int(gap_before(leaves, first, gaps) is not none)
    if left < 0 { break }
    first -= 1
  }

  // A gap at its end is the next gathering's, if that's short.
  is_next_full = all.size > 2 and room_in(leaves, former_gaps, all[2..]) <= room - own.room()
  has_gap = (is_next_full and gap_before(leaves, own.end, gaps) is not none)
    or List.filled_by(own.end - own.start, offset => own.start + offset).any(at => {
      gap_inside(leaves, at, gaps) is not none
        or (at > own.start and gap_before(leaves, at, gaps) is not none)
    })

  if not has_gap
      and own.start <= room
      and List.filled_by(first, at => at + 1).all(at => runs_on_into(leaves, at, gaps))
      and (not lead.is_marked or first_short(leaves[..=own.start], former_gaps) == own.start) {
    first = 0
  }

  // Leaves that have a mark of their own stay a gathering, unless they all join.
  if first == 0 or not lead.is_marked { move_mark(edit marks, leaves, own.start, first) }
}

// The room in the first of these stretches, once the next has taken the new leaves at its end.
fn room_in(leaves: [Leaf], former_gaps: [Break], all: [Stretch]) -> Int {
  [own, next, ..] = all else return all[0].room()
  start = starts_of_new_leaves(leaves, former_gaps, next.start).min() else next.start
  new_leaves = next.start - max(start, own.start + 1)
  if new_leaves <= 0 { return own.room() }
  own.room() + room_in(leaves, former_gaps, all[1..]).clamp(0, new_leaves)
}

fn is_scanned_after(book: Book, leaf: Leaf, other: Leaf) -> Bool {
  book.paired.last_where(it => it.name() == leaf.name() or it.name() == other.name())?.name()
    == leaf.name()
}

fn runs_on_into(leaves: [Leaf], at: Size, gaps: Set<Break>) -> Bool {
  is_checked = leaves[at - 1].link_to(leaves[at]) != :unchecked
  (is_checked and gap_before(leaves, at, gaps) is none) or course_after(leaves, at - 1) == :run_on
}

// The leaf that a gathering started from when it was judged to be short. Any before it came later.
fn first_short(leaves: [Leaf], judged: [Break]) -> Size? {
  judged
    .filter(gap => gap.kind == :short_gathering)
    .filter_map(gap => leaves.find_where(leaf => leaf.has_scan(gap.from)))
    .first()
}

fn move_mark(edit marks: SheetMarks, leaves: [Leaf], from: Size, to: Size) {
  if from == to { return }
  sheets = mark_of(leaves[from], marks) else panic("a gathering starts there")
  marks.retain((name, _) => not leaves[from].has_scan(name))
  marks[leaves[to].name()] = sheets
}

// A catchword fails before this leaf, or its number is more than one after the last.
fn gap_as_scanned(leaves: [Leaf], at: Size) -> Break? {
  if break_at_seam(leaves, at) is some(gap) { return gap }
  rise = (try leaves[at].number()) - (try leaves.get(at - 1)?.number())
  if rise > 1 { jump_before(leaves, at) } else { none }
}

// The leaves from `start` to `end` have been put into a gap, and a mark follows them. Its gathering
// starts with the ones that the gathering before has no room for, or with one that has its mark
// too.
fn take_in_new_leaves(
  edit marks: SheetMarks,
  leaves: [Leaf],
  gaps: Set<Break>,
  start: Int,
  end: Int,
) {
  [.., earlier, own] = stretches(leaves, marks).filter(it => it.start <= end) else return
  if own.start != end or not earlier.is_marked { return }
  is_same_gathering = earlier.start >= start
    and earlier.sheets == own.sheets
    and end - earlier.start <= own.room()
    and earlier.room() > 0

  // Each gap that it still has takes up at least a leaf of its room.
  var room = earlier.room()
  for at in earlier.start + 1..start {
    if gap_before(leaves, at, gaps) is not none { room -= 1 }
  }

  first = if is_same_gathering { earlier.start } else { end + room }
  if start <= first < end { move_mark(edit marks, leaves, end, first) }
}

// The scan that stands for a page that's set aside. Several fronts may open with the same word, and
// then it's the one on a copy of the whole leaf, or else the one that was scanned nearest to it.
fn heir_of(book: Book, spare: Leaf, page: Page) -> Text? {
  leaves = book.paired
  own = leaves.find_where(leaf => leaf.name() == spare.name()) else panic("every leaf was paired")
  at = try List
    .filled_by(leaves.size, at => at)
    .filter(at => leaves[at].has_words_of(page) or is_copy(leaves[at], spare))
    .filter(at => book.set_aside.all(other => other.name() != leaves[at].name()))
    .min_by(at => (not is_copy(leaves[at], spare), (at - own).abs()))

  leaves[at].pages().first_where(it => it.stands_for(page))?.scan.name
}

fn is_copy(leaf: Leaf, spare: Leaf) -> Bool {
  leaf.repeats(spare) or leaf.is_numbered_copy_of(spare)
}
