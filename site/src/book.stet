// The leaves of a manuscript, each either in the reading order or set aside, and the three steps
// that can rearrange them.
import json { Json }
import ./covers { Cover, covers_are_added_once, place_covers, with_covers }
import ./leaves { Leaf, find_leaf, find_leaf_named, names_in, scans_of }
import ./pairing { pair }
import ./reports { set_aside }
import ./scans { Scan, ScanList, renamed }

part proofs/book

// Leaves are given by name. A move takes the leaves from `first` to `last`, and puts them at the
// start of the book if there's no `after`.
pub type Step =
  | turn(leaf: Text)
  | set_aside(leaf: Text)
  | move(first: Text, last: Text, after: Text?)

pub Step is Json

pub fn Step.scans(self) -> List<Text> {
  match self {
    :turn(leaf) | :set_aside(leaf) => [leaf]
    :move(first, last, none) => [first, last]
    :move(first, last, some(after)) => [first, last, after]
  }
}

pub fn Step.renamed(self, from: Str, to: Str) -> Step {
  match self {
    :turn(leaf) => :turn(renamed(leaf, from, to))
    :set_aside(leaf) => :set_aside(renamed(leaf, from, to))
    :move(first, last, after) => :move(
      renamed(first, from, to),
      renamed(last, from, to),
      after.map(it => renamed(it, from, to)),
    )
  }
}

// A step names a leaf that isn't in the reading order, or moves some leaves to among themselves.
pub data CannotApply {}

pub type Book {
  pub readonly paired: List<Leaf>,
  pub readonly reading: List<Leaf>,
  pub readonly set_aside: List<Leaf>,
}
  // The leaves are always the ones that were paired, though they may have been turned over.
  claim every leaf: Leaf {
    copies(@reading, leaf) + copies(@set_aside, leaf) == copies(@paired, leaf)
  }
  // No scan is lost, repeated or altered.
  claim every scan: Scan {
    occurrences(@reading, scan) + occurrences(@set_aside, scan) == occurrences(@paired, scan)
  }
  // Steps and breaks go by name, so no two scans may share one.
  claim every name: Text {
    bearing(@reading, name) + bearing(@set_aside, name) == bearing(@paired, name) <= 1
  }

spec fn bearing(leaves: [Leaf], name: Text) -> Int {
  leaves.sum(leaf => Int(leaf.first.scan.name == name) + Int(leaf.second?.scan.name == name))
}

// Whether a leaf has this scan, in the reading order or set aside.
pub spec fn Book.has_scan(self, name: Text) -> Bool { bearing(@paired, name) > 0 }

pub spec fn names_own_scans(book: Book, step: Step) -> Bool {
  match step {
    :turn(leaf) | :set_aside(leaf) => book.has_scan(leaf)
    :move(first, last, none) => book.has_scan(first) and book.has_scan(last)
    :move(first, last, some(after)) =>
      book.has_scan(first) and book.has_scan(last) and book.has_scan(after)
  }
}

pub spec fn is_same_leaf(a: Leaf, b: Leaf) -> Bool { a.first == b.first and a.second == b.second }

spec fn copies(leaves: [Leaf], leaf: Leaf) -> Int {
  leaves.count(other => is_same_leaf(other, leaf))
}

spec fn occurrences(leaves: [Leaf], scan: Scan) -> Int {
  leaves.sum(leaf => Int(leaf.first.scan == scan) + Int(leaf.second?.scan == scan))
}

pub fn Book.new(scans: ScanList) -> Book {
  claim scans_of(result.paired) == scans.pages()
  claim result.reading == result.paired and result.set_aside.is_empty()

  paired = pair(scans.pages())
  prove every name: Text { bearing(paired, name) <= 1 } by {
    bearing_is_a_count(paired, name)
    named_once(scans, scans.all.size, name)
  }

  Book { paired, reading: paired, set_aside: [] }
}

pub fn Book.reads_right_to_left(self) -> Bool {
  written = @paired.filter(leaf => not leaf.first.opening.is_blank())
  2 * written.count(leaf => leaf.first.opening.is_right_to_left()) >= written.size
}

// Of the links from one page of the reading order to the next, returns how many have words to
// compare, and how many there are.
pub fn Book.links_checked(self) -> (Int, Int) {
  var links = @reading.filter(leaf => leaf.second is not none).map(leaf => leaf.inner_link())
  for at in 1..@reading.size { links.push(@reading[at - 1].link_to(@reading[at])) }

  (links.count(link => link != :unchecked), links.size)
}

// Returns the book after all of the steps, or none if any of them can't be taken.
pub fn Book.after(self, steps: [Step]) -> Book? {
  claim if result is some(book) { book.paired == @paired }
  claim if result is not none { steps.all(step => names_own_scans(self, step)) }

  // What was set aside stays so, and another leaf is only set aside by a step that names it.
  claim if result is some(book) { @set_aside.is_prefix_of(book.set_aside) }
  claim if result is some(book) {
    every at in @set_aside.size..book.set_aside.size {
      steps.has(:set_aside(book.set_aside[at].name()))
    }
  }

  var book = copy self
  for step in steps {
    book.apply(step) catch _ { return none }
  }

  book
}

fn Book.apply(edit self, step: Step) {
  claim @paired == old @paired
  claim if succeeds { names_own_scans(old self, step) }
  claim (old @set_aside).is_prefix_of(@set_aside)
  claim every at in (old @set_aside).size..@set_aside.size {
    step == :set_aside(@set_aside[at].name())
  }

  match step {
    :turn(name) => @turn(@leaf_named(name))
    :set_aside(name) => @put_aside(@leaf_named(name))
    :move(first, last, after) => {
      (from, to) = (@leaf_with(first), @leaf_with(last) + 1)
      place = if after is some(name) { @leaf_with(name) + 1 } else { 0 }
      if to <= from or from < place <= to { fail CannotApply {} }
      if place <= from { @exchange(place, from, to) } else { @exchange(from, to, place) }
    }
  }
}

fn Book.leaf_named(self, name: Str) -> Size {
  find_leaf_named(@reading, name) else fail CannotApply {}
}

// A lone back's leaf takes the name of a front that's inserted, and should stay where it was moved.
fn Book.leaf_with(self, scan: Str) -> Size {
  claim if succeeds { @has_scan(scan) }

  find_leaf(@reading, scan) else fail CannotApply {}
}

fn Book.turn(edit self, at: Size) {
  require at < @reading.size

  @reading[at] = @reading[at].turned()
}

fn Book.put_aside(edit self, at: Size) {
  require at < @reading.size

  @set_aside.push(@reading.remove(at))
}

// Exchanges two stretches of leaves that meet at `middle`.
fn Book.exchange(edit self, start: Size, middle: Size, end: Size) {
  require start <= middle <= end <= @reading.size

  @reading = @reading[..start] + @reading[middle..end] + @reading[start..middle] + @reading[end..]
}

// No scan joins the reading order, or comes to be there twice.
pub proof fn no_scan_is_added(before: Book, after: Book, name: Text) {
  require after.paired == before.paired and before.set_aside.is_prefix_of(after.set_aside)
  claim names_in(after.reading).count_of(name) <= Int(names_in(before.reading).has(name))

  prove after.set_aside == before.set_aside + after.set_aside[before.set_aside.size..]

  bearing_is_a_count(before.reading, name)
  bearing_is_a_count(after.reading, name)
}

pub proof fn leaf_names_differ(book: Book) {
  claim every later in 0..book.reading.size {
    every earlier in 0..later { book.reading[earlier].name() != book.reading[later].name() }
  } by {
    two_bear_the_name(book.reading, earlier, later)
  }
}

// A leaf only goes from the reading order by being set aside.
pub proof fn stays_or_is_set_aside(before: Book, after: Book, leaf: Leaf) {
  require after.paired == before.paired and before.set_aside.is_prefix_of(after.set_aside)
  require before.reading.has(leaf)
  claim after.reading.any(it => is_same_leaf(it, leaf))
    or after.set_aside[before.set_aside.size..].any(it => is_same_leaf(it, leaf))

  removed = after.set_aside[before.set_aside.size..]
  prove copies(after.reading, leaf) + copies(removed, leaf) == copies(before.reading, leaf)
}

pub proof fn no_leaf_has_a_cover(list: ScanList, book: Book, name: Text) {
  require scans_of(book.paired) == list.pages() and list.has_cover(name)
  claim not book.has_scan(name) and not names_in(book.reading).has(name)
  claim every leaf in book.paired { not leaf.has_scan(name) }
  claim every leaf in book.reading { not leaf.has_scan(name) }

  bearing_is_a_count(book.paired, name)
  bearing_is_a_count(book.reading, name)
}

// Each scan of the list is in the reading order or is set aside, just once, and no other scan is.
pub proof fn every_scan_appears_once(list: ScanList, book: Book, covers: [Cover], scan: Scan) {
  require scans_of(book.paired) == list.pages() and covers == place_covers(list.all, book.reading)
  claim with_covers(book.reading, covers).count_of(scan) + scans_of(book.set_aside).count_of(scan)
    == Int(list.all.has(scan))

  covers_are_added_once(book.reading, covers, scan)

  // Book's claim is about occurrences, which are the same as counts in each of its three lists.
  occurrences_are_counts(book.paired, scan)
  occurrences_are_counts(book.reading, scan)
  occurrences_are_counts(book.set_aside, scan)  // The prover could find this one by itself.
  listed_once(list, list.all.size, scan)
}

proof fn occurrences_are_counts(leaves: [Leaf], scan: Scan) {
  claim occurrences(leaves, scan) == scans_of(leaves).count_of(scan)

  if leaves.size > 0 { occurrences_are_counts(leaves[..leaves.size - 1], scan) }
}

proof fn listed_once(list: ScanList, count: Size, scan: Scan) {
  require count <= list.all.size
  claim list.all[..count].count_of(scan) == Int(list.all[..count].has(scan))

  if count > 0 { listed_once(list, count - 1, scan) }
}

// The two sides of a leaf are next to each other, in the reading order or among the set-aside
// scans. No chart comes between them.
pub proof fn sides_stay_together(book: Book, covers: [Cover], leaf: Leaf) {
  require book.paired.has(leaf)
  claim if leaf.second is some(second) {
    are_neighbors(with_covers(book.reading, covers), leaf.first.scan, second.scan)
      or are_neighbors(scans_of(book.set_aside), leaf.first.scan, second.scan)
  }

  // By Book's claim the leaf is in one list or the other, and in either its sides are neighbors.
  copy_has_neighbors(book.reading, covers, leaf)
  copy_has_neighbors(book.set_aside, [], leaf)
}

proof fn copy_has_neighbors(leaves: [Leaf], covers: [Cover], leaf: Leaf) {
  claim if copies(leaves, leaf) > 0 and leaf.second is some(second) {
    are_neighbors(scans_of(leaves), leaf.first.scan, second.scan)
      and are_neighbors(with_covers(leaves, covers), leaf.first.scan, second.scan)
  }

  if leaves.size > 0 {
    earlier = leaves[..leaves.size - 1]
    copy_has_neighbors(earlier, covers, leaf)
  }
}

spec fn are_neighbors(scans: [Scan], a: Scan, b: Scan) -> Bool {
  any at in 1..scans.size {
    (scans[at - 1] == a and scans[at] == b) or (scans[at - 1] == b and scans[at] == a)
  }
}
