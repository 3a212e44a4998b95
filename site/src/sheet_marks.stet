// Decides which leaf each gathering starts with. That's where Sheets was typed, unless that scan
// has been set aside, or the gathering's real first leaves have been put before it.
import ./assessment { Assessment }
import ./book { Book }
import ./breaks { Break, break_at_seam, gap_before, gap_inside, jump_before }
import ./leaves { Leaf, find_leaf }
import ./nearest_copies { heir_of }
import ./numbering { course_after }
import ./scans { Sheets }

// Most Arabic books are made of gatherings of five sheets.
const usual_sheets = 5

// The number of sheets on each scan that starts a gathering, by the scan's name.
pub type SheetMarks = Map<Text, Sheets>

fn mark_of(leaf: Leaf, marks: SheetMarks) -> Sheets? {
  marks.get(leaf.name()) else marks.get(try leaf.second?.scan.name)
}

// The leaves from one mark in the list to the next.
pub data Stretch { start: Int, end: Int, sheets: Sheets, is_marked: Bool }

// How many more leaves its sheets could hold.
pub fn Stretch.room(self) -> Int { 2 * @sheets - (@end - @start) }

pub fn Stretch.is_counted(self) -> Bool { @is_marked and @room() >= 0 }

pub spec fn covered_by(stretches: [Stretch]) -> Int { stretches.last()?.end else 0 }

pub fn stretches(leaves: [Leaf], marks: SheetMarks) -> List<Stretch> {
  // Each starts where the one before it ends, and the last ends with the book.
  claim every at, it in result {
    0 <= it.start < it.end <= leaves.size and it.start == covered_by(result[..at])
  }

  claim covered_by(result) == leaves.size

  on_leaves = leaves.map(leaf => mark_of(leaf, marks))
  first_mark = on_leaves.filter_map(mark => mark).first() else usual_sheets
  var found = List<Stretch>()
  for at, mark in on_leaves {
    invariant covered_by(found) == at

    if mark is none and edit found.last() is some(current) {
      current.end += 1
    } else {
      found.push(Stretch {
        start: at,
        end: at + 1,
        sheets: mark else first_mark,
        is_marked: mark is not none,
      })
    }
  }

  found
}

pub fn place_marks(assessed: Assessment) -> SheetMarks {
  book = assessed.book
  var marks = marks_as_typed(book)
  all = stretches(book.reading, marks)
  former_gaps = assessed.ever_judged() + gaps_as_scanned(book.paired)
  clues = Clues { book, gaps: assessed.gaps, former_gaps }
  var earlier: Stretch = all.first() else return marks
  for index in 1..all.size {
    own = all[index]

    // Leaves at the front of the book have no gathering before them whose count could place them.
    at_front = if index == 1 { clues.start_at_front(earlier, all[1..]) } else { none }
    start = at_front else clues.start_after(earlier, own) else own.start
    move_mark(edit marks, book.reading, own, start)
    earlier = Stretch { ..own, start }
  }

  marks
}

// One that was typed on a repeat goes to the copy that stays.
fn marks_as_typed(book: Book) -> SheetMarks {
  var marks = SheetMarks()
  for leaf in book.reading {
    for page in leaf.pages() {
      if page.scan.sheets is some(sheets) { marks[page.scan.name] = sheets }
    }
  }

  for spare in book.set_aside {
    for page in spare.pages() {
      sheets = page.scan.sheets else continue
      heir = heir_of(book, spare, page) else continue
      _ = marks.get_or_insert(heir, sheets)
    }
  }

  marks
}

fn move_mark(edit marks: SheetMarks, leaves: [Leaf], own: Stretch, start: Int) {
  if start == own.start { return }
  marks.retain((name, _) => not leaves[own.start].has_scan(name))
  marks[leaves[start].name()] = own.sheets
}

// `gaps` are those that the reading order has now. `former_gaps` are those that it had when it was
// scanned or judged, and leaves may have been put into them since.
data Clues { book: read Book, gaps: read Set<Break>, former_gaps: List<Break> }

// Where a catchword fails between two leaves, or the numbers rise by more than one.
fn gaps_as_scanned(leaves: [Leaf]) -> List<Break> {
  List.filled_by(leaves.size, at => at).filter_map(at => {
    if break_at_seam(leaves, at) is some(gap) { return some(gap) }
    rise = (try leaves[at].number()) - (try leaves.get(at - 1)?.number())
    if rise > 1 { jump_before(leaves, at) } else { none }
  })
}

// Where the leaves start that have been put before this one, to fill a gap or because they were
// scanned backwards with it.
fn Clues.starts_of_new_leaves(self, at: Size) -> List<Int> {
  leaves = @book.reading
  var starts = List<Int>()
  for gap in @former_gaps {
    if gap.kind is not :between_leaves | :jump or not leaves[at].has_scan(gap.to) { continue }
    starts.push((find_leaf(leaves, gap.from) else continue) + 1)
  }

  if leaves[at].is_turned {
    starts.push((leaves[..at].find_last_where(it => not it.is_turned) else -1) + 1)
  }

  starts
}

// After another gathering, one starts with the new leaves that the `earlier` has no room for, or
// with a new leaf that has its mark too.
fn Clues.start_after(self, earlier: Stretch, own: Stretch) -> Int? {
  if not earlier.is_marked { return none }
  for new_from in @starts_of_new_leaves(own.start) {
    is_marked_twice = earlier.start >= new_from
      and could_be_start_of(earlier, own)
      and own.start - earlier.start <= own.room()

    // Each gap that the earlier still has takes up at least a leaf of its room.
    room = earlier.room() - @count_gaps_before(earlier.start + 1, new_from)
    start = if is_marked_twice { earlier.start } else { own.start + room }
    if new_from <= start < own.start { return start }
  }

  none
}

// Whether two marks could be of one gathering, typed on its first leaf and on its first scan.
fn could_be_start_of(earlier: Stretch, own: Stretch) -> Bool {
  earlier.sheets == own.sheets and earlier.room() > 0
}

// Counts the gaps that are just before any of the leaves from `start` to `end`.
fn Clues.count_gaps_before(self, start: Int, end: Int) -> Int {
  var count = 0
  for at in start..end {
    count += Int(gap_before(@book.reading, at, @gaps) is not none)
  }

  count
}

// The first of `all` has only the `lead` before it. It starts with the leaves that were moved
// there, as far as it has room. Those that were typed there may not be part of it, so it takes all
// or none.
fn Clues.start_at_front(self, lead: Stretch, all: [Stretch]) -> Int? {
  own = all[0]
  if lead.is_marked and not could_be_start_of(lead, own) { return none }
  room = @room_for_new_leaves(all)
  moved_from = @start_of_moved_leaves(own, room)
  all_join = own.start <= room
    and not @has_own_gap(all)
    and @runs_on_up_to(moved_from)
    and (not lead.is_marked or @was_judged_short(own))

  if all_join or moved_from == 0 { return 0 }

  // Leaves that have a mark of their own stay a gathering, unless they all join.
  if lead.is_marked { none } else { moved_from }
}

// The room in the first of `all`, once it has handed on the leaves that aren't its own.
fn Clues.room_for_new_leaves(self, all: [Stretch]) -> Int { all[0].room() + @handed_on(all) }

// How many of the last leaves of the first of `all` will go to the next gathering. That takes those
// that were put before its own mark, as far as it has room.
fn Clues.handed_on(self, all: [Stretch]) -> Int {
  [own, next, ..] = all else return 0
  new_from = @starts_of_new_leaves(next.start).min() else return 0
  new_leaves = next.start - max(new_from, own.start + 1)
  if new_leaves <= 0 { 0 } else { @room_for_new_leaves(all[1..]).clamp(0, new_leaves) }
}

// Works back from the mark over the leaves that were scanned after it. Each takes up a leaf of the
// `room`, and so does each gap among them.
fn Clues.start_of_moved_leaves(self, own: Stretch, room: Int) -> Int {
  leaves = @book.reading
  var start = own.start, left = room
  while start > 0 and is_scanned_after(@book, leaves[start - 1], leaves[own.start]) {
    left -= 1 + Int(gap_before(leaves, start, @gaps) is not none)
    if left < 0 { break }
    start -= 1
  }

  start
}

fn is_scanned_after(book: Book, leaf: Leaf, other: Leaf) -> Bool {
  book.paired.last_where(it => it.name() == leaf.name() or it.name() == other.name())?.name()
    == leaf.name()
}

// Whether the first of `all` has a gap that would explain its being short.
fn Clues.has_own_gap(self, all: [Stretch]) -> Bool {
  (leaves, own) = (@book.reading, all[0])
  for at in own.start..own.end {
    if gap_inside(leaves, at, @gaps) is not none { return true }
    if at > own.start and gap_before(leaves, at, @gaps) is not none { return true }
  }

  if all.size == 1 or gap_before(leaves, own.end, @gaps) is none { return false }

  // A gap at its end is the next gathering's, if that's still short with what it's handed.
  left_in_next = @room_for_new_leaves(all[1..]) - @handed_on(all)
  left_in_next <= 0
}

// Whether a catchword or the numbers carry each leaf into the next, from the first to this one.
fn Clues.runs_on_up_to(self, last: Int) -> Bool {
  leaves = @book.reading
  List.filled_by(last, at => at + 1).all(at => {
    is_checked = leaves[at - 1].link_to(leaves[at]) != :unchecked
    (is_checked and gap_before(leaves, at, @gaps) is none)
      or course_after(leaves, at - 1) == :run_on
  })
}

// Whether it started from its mark when it was judged to be short, so the leaves before came later.
fn Clues.was_judged_short(self, own: Stretch) -> Bool {
  leaves = @book.reading[..=own.start]
  starts = @former_gaps
    .filter(gap => gap.kind == :short_gathering)
    .filter_map(gap => find_leaf(leaves, gap.from))

  starts.first() == own.start
}
