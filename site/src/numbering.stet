// What the folio numbers say about a reading order.
import ./breaks { Break }
import ./leaves { Leaf, find_leaf, locate_leaf }
import ./scans

// They're `silent` where there are none, and where they neither run on nor jump.
pub type Course = run_on | jump | silent

// The positions of a numbered leaf and of the next one that's numbered.
pub data Span { first: Size, last: Size }

// Both leaves are numbered, and none between them is.
pub spec fn are_next_numbered(leaves: [Leaf], first: Int, last: Int) -> Bool {
  0 <= first < last < leaves.size
    and leaves[first].number() is not none
    and leaves[last].number() is not none
    and every at in first + 1..last { leaves[at].number() is none }
}

// The numbers rise by more than the leaves do, and some number between them is on no leaf.
pub spec fn is_jump(leaves: [Leaf], first: Int, last: Int) -> Bool {
  are_next_numbered(leaves, first, last)
    and leaves[first].number() is some(low)
    and leaves[last].number() is some(high)
    and high - low > last - first
    and any number in low + 1..high {
      every leaf in leaves { leaf.number() != number }
    }
}

// They rise by just as much as the leaves do.
spec fn is_run(leaves: [Leaf], first: Int, last: Int) -> Bool {
  are_next_numbered(leaves, first, last)
    and leaves[first].number() is some(low)
    and leaves[last].number() == low + (last - first)
}

pub spec fn jumps_after(leaves: [Leaf], at: Int) -> Bool {
  any first in 0..=at {
    any last in at + 1..leaves.size { is_jump(leaves, first, last) }
  }
}

// The numbers jump at a gap between leaves, or somewhere in a short gathering or at its end.
pub spec fn is_at_jump(leaves: [Leaf], gap: Break) -> Bool {
  opaque

  from = leaves.find_where(leaf => leaf.has_scan(gap.from)) else return false
  match gap.kind {
    :between_leaves | :jump => jumps_after(leaves, from)
    :short_gathering => leaves.find_where(leaf => leaf.has_scan(gap.to)) is some(to)
      and any at in from..=to { jumps_after(leaves, at) }
    else => false
  }
}

// The span that takes in the seam after a leaf.
pub fn span_after(leaves: [Leaf], at: Size) -> Span? {
  require at < leaves.size
  claim if result is some(span) {
    span.first <= at < span.last and are_next_numbered(leaves, span.first, span.last)
  }

  claim every first in 0..=at {
    every last in at + 1..leaves.size {
      if are_next_numbered(leaves, first, last) {
        result is some(span) and span.first == first and span.last == last
      }
    }
  }

  first = try leaves[..=at].find_last_where(leaf => leaf.number() is not none)
  distance = try leaves[at + 1..].find_where(leaf => leaf.number() is not none)
  Span { first, last: at + 1 + distance }
}

pub fn Span.course(self, leaves: [Leaf]) -> Course {
  claim if are_next_numbered(leaves, @first, @last) {
    (result == :jump) == is_jump(leaves, @first, @last)
      and (result == :run_on) == is_run(leaves, @first, @last)
  }

  low = leaves[@first].number() else return :silent
  high = leaves[@last].number() else return :silent
  if high - low == @last - @first { return :run_on }
  if high - low < @last - @first { return :silent }
  numbers = Set.of(leaves.filter_map(leaf => leaf.number()))
  prove every number: scans.FolioNumber {
    numbers.has(number) == any leaf in leaves { leaf.number() == number }
  }

  for number in low + 1..high {
    invariant every done in low + 1..number {
      any leaf in leaves { leaf.number() == done }
    }

    if not numbers.has(number) { return :jump }
  }

  :silent
}

// How many leaves a jump shows to be absent. Those in it that have no number take one each.
pub fn Span.absent(self, leaves: [Leaf]) -> Int {
  [low, .., high] = leaves[@first..=@last].filter_map(leaf => leaf.number())
    else panic("both of its ends are numbered")

  elsewhere = Set.of(leaves.filter_map(leaf => leaf.number()).filter(it => low < it < high))
  max(1, high - low - elsewhere.size - (@last - @first))
}

pub fn course_after(leaves: [Leaf], at: Size) -> Course {
  claim (result == :jump) == jumps_after(leaves, at)

  (span_after(leaves, at) else return :silent).course(leaves)
}

fn course_inside(leaves: [Leaf], at: Size) -> Course {
  if not leaves[at].is_numbered_on_back() { return course_after(leaves, at) }
  if at == 0 { :silent } else { course_after(leaves, at - 1) }
}

// Through the leaves from `first` to `last`, and into the next.
fn course_through(leaves: [Leaf], first: Size, last: Size) -> Course {
  claim (result == :jump) == any at in first..=last { jumps_after(leaves, at) }

  var runs_on = first <= last
  for at in first..=last {
    course = course_after(leaves, at)
    if course == :jump { return :jump }
    if course != :run_on { runs_on = false }
  }

  if runs_on { :run_on } else { :silent }
}

pub fn course_in(leaves: [Leaf], gap: Break) -> Course {
  from = find_leaf(leaves, gap.from) else return :silent
  match gap.kind {
    :between_leaves | :jump => course_after(leaves, from)
    :within_leaf => course_inside(leaves, from)
    :back_first if leaves[from].inner_link() == :differs => course_inside(leaves, from)
    :short_gathering => {
      to = find_leaf(leaves, gap.to) else return :silent
      course_through(leaves, from, to)
    }
    else => :silent
  }
}

// A repeat that's still in the book can make the numbers run on over a skipped leaf, so the order
// that's `proposed` has to agree.
pub fn course_at(leaves: [Leaf], proposed: [Leaf], gap: Break) -> Course {
  claim if is_at_jump(leaves, gap) { result == :jump }

  match (course_in(leaves, gap), course_in(proposed, gap)) {
    (:jump, _) | (_, :jump) => :jump
    (:run_on, :run_on) => :run_on
    else => :silent
  }
}

// The nearest numbers around a gap, as in "between 6 and 8", or else nothing.
pub fn folios_around(leaves: [Leaf], gap: Break) -> Text {
  (from, to) = (locate_leaf(leaves, gap.from), locate_leaf(leaves, gap.to))

  // Whether the leaves that the gap names have their own numbers before it and after it.
  (is_from_before, is_to_after) = match gap.kind {
    :between_leaves | :jump => (true, true)
    :within_leaf => (not leaves[from].is_numbered_on_back(), leaves[from].is_numbered_on_back())
    :no_front => (false, true)
    :no_back | :past_the_end | :short_gathering | :long_gathering => (true, false)
    :back_first | :seen_twice | :out_of_order => (false, false)
  }

  before = leaves[..from + Int(is_from_before)].last_where(leaf => leaf.number() is not none)
  after = leaves[to + Int(not is_to_after)..].first_where(leaf => leaf.number() is not none)
  match (before?.folio(), after?.folio()) {
    (some(low), some(high)) => "between {low.typed} and {high.typed}"
    (some(low), none) => "after {low.typed}"
    (none, some(high)) => "before {high.typed}"
    (none, none) => ""
  }
}

// For what's absent before a gap's first leaf, which has to be numbered.
pub fn folios_before(leaves: [Leaf], gap: Break) -> Text {
  folio = leaves[locate_leaf(leaves, gap.from)].folio() else panic("that leaf is numbered")
  "before {folio.typed}"
}
