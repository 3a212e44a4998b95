// Tells scanning slips from old losses, for the breaks that no rearranging would mend.
import json { Json }
import ./breaks { Break, Kind, is_misspelling }
import ./gatherings { Gathering, Slot, drawn_in, drawn_scans_have_slots, gathering_of }
import ./leaves { Leaf, find_leaf, find_leaf_named }
import ./missing_backs { front_without_back, leaf_with_next_back }
import ./numbering { Course }

// A gap was `skipped` in scanning, was `lost` before the book was scanned, or is no gap at all.
pub type Verdict = skipped | lost | no_fault

// A lost leaf takes both of its sides with it, so no break inside a leaf can be an old loss.
pub table can_be(kind: Kind, verdict: Verdict) -> Bool {
  :between_leaves or :short_gathering | _     => true
  :past_the_end or :jump              | _     => true
  _                                   | :lost => false
  _                                   | _     => true
}

claim not can_be(:within_leaf, :lost)
  and not can_be(:no_front, :lost)
  and not can_be(:no_back, :lost)
  and not can_be(:long_gathering, :lost)

claim every kind: Kind { can_be(kind, :skipped) }

pub data Finding { gap: Break, verdict: Verdict } where can_be(gap.kind, verdict)
pub Finding is Json

// Where the evidence is unclear, the advice is to rescan, since that sends someone to the book.
pub table Reason  | verdict: Verdict {
  partner_present | :skipped
  opening_skipped | :skipped
  side_skipped    | :skipped
  back_skipped    | :skipped
  uncounted       | :skipped
  unclear         | :skipped
  text_goes_on    | :skipped
  may_end_early   | :skipped
  numbers_jump    | :skipped
  jump_in_leaf    | :skipped
  start_skipped   | :skipped
  numbers_run_on  | :lost
  whole_sheet     | :lost
  whole_gathering | :lost
  spelling        | :no_fault
  no_room         | :no_fault
  passed_over     | :no_fault
  text_runs_on    | :no_fault
  left_as_scanned | :no_fault
  extra_leaves    | :no_fault
}

// Whether a jump between two leaves is at a link that could be checked. It's only put there if all
// of its links could be.
pub fn is_vouched_for(leaves: [Leaf], gap: Break) -> Bool {
  at = find_leaf(leaves, gap.from) else return false
  gap.kind == :jump and at + 1 < leaves.size and leaves[at].link_to(leaves[at + 1]) != :unchecked
}

// Both of a break's scans have a slot, which the verdicts can't do without.
pub spec fn is_drawn(gatherings: [Gathering], gap: Break) -> Bool {
  drawn_in(gatherings).has(gap.from) and drawn_in(gatherings).has(gap.to)
}

// The leaves have both of a break's scans, and one that lacks its other side is a leaf by itself.
pub spec fn is_in(leaves: [Leaf], gap: Break) -> Bool {
  leaves.any(leaf => leaf.has_scan(gap.from))
    and leaves.any(leaf => leaf.has_scan(gap.to))
    and (gap.kind is not :no_front | :no_back or leaves.any(leaf => leaf.name() == gap.from))
}

// `course` is that of the folio numbers at the gap.
pub fn diagnose(
  leaves: [Leaf],
  gatherings: [Gathering],
  gap: Break,
  course: Course = :silent,
) -> Reason {
  proved require is_drawn(gatherings, gap) and is_in(leaves, gap)
  claim never panics

  // The advice is always a verdict that the cataloger is allowed to give.
  claim can_be(gap.kind, result.verdict)

  // Nobody is told to give up on a leaf on the word of a gathering whose size was only guessed.
  claim if result.verdict == :lost and course != :run_on {
    gathering_of(gatherings, gap.from).basis == :counted
      and gathering_of(gatherings, gap.to).basis == :counted
  }

  // Nor on one that was still there to be numbered.
  claim if course == :jump and gap.kind != :past_the_end { result.verdict != :lost }

  // Nor on a book's first leaves, if its numbers start above 1.
  claim if starts_above_one(leaves, gatherings, gap) { result.verdict != :lost }

  // A back that's there twice makes up the count and the numbers, so neither settles its break.
  claim if leaf_with_next_back(leaves, gap) is not none {
    result is not :no_room | :whole_gathering | :numbers_run_on
  }

  proof drawn_scans_have_slots(gatherings, gap.from)
  proof drawn_scans_have_slots(gatherings, gap.to)
  if front_without_back(leaves, gatherings, gap, course) is not none { return :back_skipped }
  match gap.kind {
    :back_first if course == :jump => :numbers_jump
    :back_first | :seen_twice | :out_of_order => :left_as_scanned
    :long_gathering => :extra_leaves
    :no_front | :no_back => if does_text_run_on(leaves, gap) {
      :text_runs_on
    } else {
      :side_skipped
    }
    :within_leaf => {
      if is_misspelling(leaves, gap) { return :spelling }
      if course == :jump { return :jump_in_leaf }
      if gathering_of(gatherings, gap.from).is_complete() { :no_room } else { :opening_skipped }
    }
    :between_leaves => {
      if is_misspelling(leaves, gap) { return :spelling }
      if course == :jump { :numbers_jump } else { heeding(course, weigh_sheets(gatherings, gap)) }
    }
    :jump => if is_vouched_for(leaves, gap) { :passed_over } else { :numbers_jump }
    :short_gathering if gatherings.last()?.slots.last() == Slot.missing(gap) => :may_end_early
    :short_gathering => {
      reason = heeding(course, weigh_sheets(gatherings, gap))
      if reason.verdict == :lost and starts_above_one(leaves, gatherings, gap) {
        return :start_skipped
      }

      reason
    }
    :past_the_end => weigh_sheets(gatherings, gap)
  }
}

// Whether the gap is the first gathering's shortfall, and the leaf that it starts from has a number
// above 1.
pub fn starts_above_one(leaves: [Leaf], gatherings: [Gathering], gap: Break) -> Bool {
  gap.kind == :short_gathering
    and gatherings.first() is some(first)
    and first.holds(gap.from)
    and leaves.any(leaf => leaf.has_scan(gap.from) and leaf.number() is some(number) and number > 1)
}

// The leaves were numbered before they were scanned, so the numbers outrank the sheets.
fn heeding(course: Course, by_sheets: Reason) -> Reason {
  match (course, by_sheets.verdict) {
    (:run_on, :skipped) => :numbers_run_on
    (:jump, :lost) => :numbers_jump
    else => by_sheets
  }
}

// Whether a catchword carries straight over the side that's missing.
fn does_text_run_on(leaves: [Leaf], gap: Break) -> Bool {
  at = find_leaf_named(leaves, gap.from) else panic("a lone side names its leaf")
  next = if gap.kind == :no_back { at + 1 } else { at }
  0 < next < leaves.size and leaves[next - 1].last_page().leads_to(leaves[next].first_page())
}

// A sheet falls out whole, but whoever turns the pages has no reason to skip just its two halves.
fn weigh_sheets(gatherings: [Gathering], gap: Break) -> Reason {
  (before, after) = (gathering_of(gatherings, gap.from), gathering_of(gatherings, gap.to))
  if before.basis != :counted or after.basis != :counted { return :uncounted }
  partners = gatherings.flat_map(it => {
    it.slots_missing_at(gap).filter_map(slot => it.partner(slot)).map(slot => it.slots[slot])
  })

  if partners.is_empty() {
    if gap.kind == :past_the_end { return :text_goes_on }
    if not before.is_complete() or not after.is_complete() { return :unclear }
    return if before.number == after.number { :no_room } else { :whole_gathering }
  }

  if partners.all(slot => slot is :missing(_)) { return :whole_sheet }

  // With no catchword to place them, the absent leaves could be on any of the sheets.
  if gap.kind == :short_gathering { return :unclear }
  if partners.all(slot => slot is :scanned(_, _)) { :partner_present } else { :unclear }
}
