// Collects the breaks that call for a judgment. Failing catchwords show some, and the counts of
// leaves and the folio numbers show others.
import ./assessment { Assessment }
import ./breaks { Break, find_breaks, touches }
import ./counts { Count }
import ./gaps { is_drawn, is_in }
import ./gatherings { Gathering }
import ./jumps {
  every_jump_has_a_break, find_jumps, is_between, is_in_a_jump, own_breaks,
  own_breaks_are_in_the_book,
}
import ./leaves { Leaf, locate_leaf }
import ./manuscript { Judgment, verdict_on }
import ./numbering { is_jump }
import ./preview { Preview, drawn_breaks_are_in_the_book, drawn_unless_proposed }
import ./proposals { answers_for_spares }
import ./repeats { is_needed }
import ./surplus { find_surpluses, has_surplus }

part proofs/agenda

// A verdict is in force while its break is `standing`. The `open` ones have no verdict, and have
// nothing to wait for.
pub data Agenda { standing: List<Break>, open: List<Break> }

pub fn make_agenda(assessed: Assessment, counts: [Count], preview: Preview) -> Agenda {
  proved require assessed.is_exhaustive() and preview.is_of(assessed.book)
  proved require every it in preview.proposals { answers_for_spares(assessed.book.reading, it) }

  spec order = assessed.book.reading
  claim every found in assessed.breaks {
    result.open.has(found)
      or verdict_on(assessed.judgments, found) is not none
      or is_left_to_count(found, assessed, counts, preview.gatherings)
  }

  claim if result.open.is_empty() and preview.proposals.is_empty() {
    are_surpluses_judged(preview.gatherings, assessed.judgments)
      and are_jumps_judged(order, assessed.judgments)
  }

  // Each open break can be diagnosed, unless a proposal takes it in.
  claim every found in result.open { is_in(order, found) }
  claim every found in result.open {
    is_drawn(preview.gatherings, found) or preview.proposals.any(it => it.breaks.has(found))
  }

  claim every found in assessed.breaks { result.standing.has(found) }
  claim every found in result.standing {
    assessed.breaks.has(found)
      or found.kind is :short_gathering | :long_gathering | :within_leaf | :jump
  }

  claim every found in result.standing { found.kind != :jump or is_in_a_jump(found, order) }

  by_words = still_open(assessed, counts, preview.gatherings)
  (surpluses, due_surpluses) =
    find_surpluses(preview.gatherings, assessed, preview.proposals, by_words)
  (jumps, due_jumps) = breaks_at_jumps(assessed, preview)
  due = preview.shortfalls + due_surpluses + due_jumps

  // The book's own breaks are drawn, unless a proposal sets their scans aside.
  proof drawn_unless_proposed(assessed.book, preview.proposals, preview.gatherings)
  prove every found in by_words {
    touches(found, order, found.from) and touches(found, order, found.to)
  }

  // The others were found in the drawing, which has no scans but the book's.
  proof drawn_breaks_are_in_the_book(assessed.book, preview.proposals, preview.gatherings)
  prove every found in due { is_drawn(preview.gatherings, found) and is_in(order, found) }
  open = by_words + due.filter(found => not assessed.is_judged(found))

  // With nothing left to do, each jump's break has a verdict, be it a catchword's or its own.
  prove if open.is_empty() and preview.proposals.is_empty() {
    are_jumps_judged(order, assessed.judgments)
  } by {
    jumps_are_judged(order, assessed.judgments)
  }

  Agenda { standing: assessed.breaks + preview.shortfalls + surpluses + jumps, open }
}

fn still_open(assessed: Assessment, counts: [Count], gatherings: [Gathering]) -> List<Break> {
  claim every found in result { assessed.breaks.has(found) }
  claim every found in assessed.breaks {
    result.has(found)
      or verdict_on(assessed.judgments, found) is not none
      or is_left_to_count(found, assessed, counts, gatherings)
  }

  assessed.breaks.filter(found => {
    not assessed.is_judged(found) and not is_left_to_count(found, assessed, counts, gatherings)
  })
}

// Words that come twice may be chance in a full gathering. In one with too many leaves, they're
// part of the one case about its count.
pub fn is_left_to_count(
  found: Break,
  assessed: Assessment,
  counts: [Count],
  gatherings: [Gathering],
) -> Bool {
  claim if result { found.kind == :seen_twice }

  if found.kind != :seen_twice { return false }
  leaves = assessed.book.reading
  at = locate_leaf(leaves, found.from)
  is_needed(leaves, counts, at)
    or gatherings.any(it => it.has_break(found) and has_surplus(it, assessed))
}

// Returns the breaks that only a jump shows, and then those of them that are due. One that the
// proposed repairs would shift or take away waits for them.
fn breaks_at_jumps(assessed: Assessment, preview: Preview) -> (List<Break>, List<Break>) {
  proved require preview.is_of(assessed.book)
  claim result.0 == own_breaks(find_jumps(assessed.book.reading))
  claim every found in result.0 {
    found.kind is :jump | :within_leaf and is_in_a_jump(found, assessed.book.reading)
  }

  claim every found in result.1 {
    found.kind is :jump | :within_leaf and is_drawn(preview.gatherings, found)
  }

  claim if preview.proposals.is_empty() { result.0.all(found => result.1.has(found)) }

  jumps = find_jumps(assessed.book.reading)

  // A jump's own break lies inside that jump.
  proof own_breaks_are_in_the_book(assessed.book.reading, jumps)
  all = own_breaks(jumps)
  due = preview.at_jumps.filter(found => all.has(found))
  (all, due)
}

// Each gathering with one or two leaves too many has had its count judged, or a break in it has
// been judged to be a gap.
pub spec fn are_surpluses_judged(gatherings: [Gathering], judgments: [Judgment]) -> Bool {
  every gathering in gatherings {
    gathering.basis != :overfull or any found: Break {
      gathering.has_break(found)
        and verdict_on(judgments, found) is some(verdict)
        and (found.kind == :long_gathering or verdict != :no_fault)
    }
  }
}

// Wherever the numbers jump, some break between those two leaves has been judged.
pub spec fn are_jumps_judged(leaves: [Leaf], judgments: [Judgment]) -> Bool {
  opaque

  every first in 0..leaves.size {
    every last in 0..leaves.size {
      if is_jump(leaves, first, last) {
        any found: Break {
          is_between(found, leaves, first, last) and verdict_on(judgments, found) is not none
        }
      }
    }
  }
}
