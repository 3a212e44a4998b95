// Replays the cataloger's judgments on the scans, and works out what's left to judge.
import ./assessment { Assessment, assess }
import ./book { Book, no_leaf_has_a_cover }
import ./breaks { Break, different_words_make_a_break, find_breaks, lies_between, loose_end_of }
import ./counts { Count, count_leaves }
import ./covers { Cover, place_covers }
import ./gaps { is_drawn }
import ./gatherings { Gathering, drawn_in }
import ./jumps {
  every_jump_has_a_break, find_jumps, is_between, is_in_a_jump, own_breaks,
  own_breaks_are_in_the_book,
}
import ./leaves { Leaf, names_in, pages_in, scans_of }
import ./manuscript { Judgment, Manuscript, finding_of, verdict_on }
import ./numbering { is_at_jump, is_jump }
import ./preview {
  drawn_breaks_are_in_the_book, drawn_unless_proposed, is_spare, preview_of,
  proposed_aside_is_spare,
}
import ./proposals { is_sound, propose }
import ./queue { Case, make_queue }
import ./repeats { is_needed, loses_no_words }
import ./replay { are_at, has_words_of_repeats, replay }
import ./surplus { find_surpluses, has_surplus }
import ./words { have_different_words }

part proofs/review

// `book` has only the repairs that were accepted. The gatherings are those of the book as it would
// be with the proposed repairs too, since a repeated or misplaced leaf would spoil their counts.
// `positions` says where each judgment that's in force is among the manuscript's.
pub data Review {
  book: Book,
  covers: List<Cover>,
  gatherings: List<Gathering>,
  queue: List<Case>,
  in_force: List<Judgment>,
  positions: List<Size>,
}

pub fn review(manuscript: Manuscript) -> Review {
  // These are the manuscript's own leaves, so what book.stet proves holds for its scans.
  claim scans_of(result.book.paired) == manuscript.scans.pages()
  claim result.covers == place_covers(manuscript.scans.all, result.book.reading)

  // Nothing is rearranged until the cataloger says so.
  claim if manuscript.judgments.is_empty() {
    scans_of(result.book.reading) == manuscript.scans.pages()
  }

  // A break leaves the queue only by being mended or judged, unless it's just that some words come
  // twice, and the count of leaves answers that.
  spec all = assess(result.book, manuscript.judgments)
  claim every found in find_breaks(result.book.reading) {
    verdict_on(manuscript.judgments, found) is not none
      or result.queue.any(case => case.covers(found))
      or is_left_to_count(found, all, count_leaves(all), result.gatherings)
  }

  // So wherever a catchword isn't the next scan's opening, there's a case or a verdict.
  spec order = pages_in(result.book.reading)
  claim every at in 1..order.size {
    if have_different_words(order[at - 1].catchword, order[at].opening) {
      any found: Break {
        lies_between(found, order[at - 1], order[at])
          and (verdict_on(manuscript.judgments, found) is not none
            or result.queue.any(case => case.covers(found)))
      }
    }
  }

  // A verdict is in force while its break stands, and only the cataloger's own judgments are.
  claim every judgment in manuscript.judgments {
    if finding_of(judgment) is some(finding) and find_breaks(result.book.reading).has(finding.gap) {
      result.in_force.has(judgment)
    }
  }

  claim every judgment in result.in_force { manuscript.judgments.has(judgment) }

  // Each is listed with a position of its own, by which it's reopened.
  claim are_at(result.in_force, result.positions, manuscript.judgments)

  // It lapses once that break is gone. These kinds can also be shown by a count of leaves, or by
  // the folio numbers.
  claim every judgment in result.in_force {
    if finding_of(judgment) is some(finding)
        and finding.gap.kind is not :short_gathering | :long_gathering | :within_leaf | :jump {
      find_breaks(result.book.reading).has(finding.gap)
    }
  }

  // One on a jump between two leaves lapses once the numbers no longer jump there.
  claim every judgment in result.in_force {
    if finding_of(judgment) is some(finding) and finding.gap.kind == :jump {
      is_in_a_jump(finding.gap, result.book.reading)
    }
  }

  // The queue is never empty while the last leaf's catchword leads nowhere and hasn't been judged.
  claim if result.queue.is_empty() and result.book.reading.last() is some(last) {
    last.last_page().catchword.is_blank()
      or verdict_on(manuscript.judgments, loose_end_of(last)) is not none
  }

  // Nor while a gathering has one or two leaves too many, unless its count has been judged, or a
  // break in it has been judged to be a gap.
  claim if result.queue.is_empty() {
    are_surpluses_judged(result.gatherings, manuscript.judgments)
  }

  // Nor while the numbers jump, and no case between those two leaves has been judged.
  claim if result.queue.is_empty() { are_jumps_judged(result.book.reading, manuscript.judgments) }

  // Nobody is told to give up on a leaf at a gap where they jump.
  claim every case in result.queue {
    if case.advice is :judge(reason) and is_at_jump(result.book.reading, case.first) {
      reason.verdict != :lost
    }
  }

  // Nor on what a short first gathering lacks, if its first leaf has a number above 1.
  claim every case in result.queue {
    if case.advice is :judge(reason)
        and case.first.kind == :short_gathering
        and result.gatherings.first() is some(first)
        and first.holds(case.first.from)
        and reason.verdict == :lost {
      every leaf in result.book.reading {
        if leaf.has_scan(case.first.from) { leaf.number() is none | some(1) }
      }
    }
  }

  // Each repair that's proposed can be carried out, and leaves fewer flaws, or at worst as many.
  claim every case in result.queue {
    if case.advice is :repair(proposal) { is_sound(result.book, proposal) }
  }

  // Agreeing to a repeat never sets aside the only scan that has those words.
  claim every case in result.queue {
    if case.advice is :repair(proposal) and proposal.repair.fault == :repeated {
      loses_no_words(result.book.reading, proposal.repair.steps)
    }
  }

  // That's still so of the reading order, whatever has been corrected, removed or reopened since.
  claim has_words_of_repeats(result.book, result.in_force)

  // Each scan of the reading order has a slot in the diagrams, unless it's a repeat and a repair
  // is still to be judged. None has two, and no other scan has one.
  spec drawn = drawn_in(result.gatherings)
  claim every name: Text {
    drawn.count_of(name) <= Int(names_in(result.book.reading).has(name))
  }

  claim every case in result.queue {
    if case.advice is :judge(_) { is_drawn(result.gatherings, case.first) }
  }

  claim every leaf in result.book.reading {
    every name: Text {
      if leaf.has_scan(name) and not drawn.has(name) {
        is_spare(result.book, leaf) and result.queue.any(case => case.advice is :repair(_))
      }
    }
  }

  replayed = replay(manuscript)
  book = replayed.book
  assessed = assess(book, manuscript.judgments)
  proof different_words_make_a_break(book.reading, assessed.breaks)
  counts = count_leaves(assessed)
  proposals = propose(book, replayed.declined(), counts, replayed.accepted())
    .filter(it => not it.breaks.is_empty())
  preview = preview_of(assessed, proposals)
  (gatherings, shortfalls) = (preview.gatherings, preview.shortfalls)
  proof drawn_unless_proposed(book, proposals, gatherings)
  proof drawn_breaks_are_in_the_book(book, proposals, gatherings)
  proof proposed_aside_is_spare(book, proposals)
  open = still_open(assessed, counts, gatherings)
  (surpluses, due) = find_surpluses(gatherings, assessed, proposals, open)
  jumps = own_breaks(find_jumps(book.reading))

  // A jump that the proposed repairs would shift or take away waits for them.
  lasting = own_breaks(preview.jumps).filter(found => jumps.has(found))
  prove if proposals.is_empty() { jumps.all(found => lasting.has(found)) }
  proof own_breaks_are_in_the_book(preview.proposed.reading, preview.jumps)
  proof own_breaks_are_in_the_book(book.reading, find_jumps(book.reading))
  miscounts =
    (shortfalls + due + lasting).filter(found => verdict_on(manuscript.judgments, found) is none)
  unjudged = open + miscounts
  prove if unjudged.is_empty() and proposals.is_empty() {
    are_surpluses_judged(gatherings, manuscript.judgments)
  }

  prove if unjudged.is_empty() and proposals.is_empty() {
    every found in jumps { verdict_on(manuscript.judgments, found) is not none }
  }

  prove if unjudged.is_empty() and proposals.is_empty() {
    are_jumps_judged(book.reading, manuscript.judgments)
  } by {
    jumps_are_judged(book.reading, manuscript.judgments)
  }

  queue = make_queue(book, preview, unjudged)
  prove proposals.is_empty() or queue.any(case => case.advice is :repair(_))
  prove unjudged.is_empty() or queue.any(case => case.covers(unjudged[0]))
  prove if queue.is_empty() { unjudged.is_empty() and proposals.is_empty() }
  standing = assessed.breaks + shortfalls + surpluses + jumps
  (in_force, positions) = replayed.in_force(standing, manuscript.judgments)
  covers = place_covers(manuscript.scans.all, book.reading)
  Review { book, covers, gatherings, queue, in_force, positions }
}

// No verdict is proposed at a cover or a chart, and no step of a repair names one.
pub proof fn no_case_names_a_cover(
  manuscript: Manuscript,
  checked: Review,
  case: Case,
  name: Text,
) {
  require checked == review(manuscript) and checked.queue.has(case)
  require manuscript.scans.has_cover(name)
  claim match case.advice {
    :judge(_) => case.first.from != name and case.first.to != name
    :repair(proposal) => every step in proposal.repair.steps { not step.scans().has(name) }
  }

  no_leaf_has_a_cover(manuscript.scans, checked.book, name)
}

spec fn are_surpluses_judged(gatherings: [Gathering], judgments: [Judgment]) -> Bool {
  every gathering in gatherings {
    gathering.basis != :overfull or any found: Break {
      gathering.has_break(found)
        and verdict_on(judgments, found) is some(verdict)
        and (found.kind == :long_gathering or verdict != :no_fault)
    }
  }
}

spec fn are_jumps_judged(leaves: [Leaf], judgments: [Judgment]) -> Bool {
  opaque

  every first in 0..leaves.size {
    every last in 0..leaves.size {
      if is_jump(leaves, first, last) {
        any found: Break {
          is_between(found, leaves, first, last) and verdict_on(judgments, found) is not none
        }
      }
    }
  }
}

fn still_open(assessed: Assessment, counts: [Count], gatherings: [Gathering]) -> List<Break> {
  claim every found in result { assessed.breaks.has(found) }
  claim every found in assessed.breaks {
    result.has(found)
      or verdict_on(assessed.judgments, found) is not none
      or is_left_to_count(found, assessed, counts, gatherings)
  }

  assessed.breaks.filter(found => {
    not assessed.is_judged(found) and not is_left_to_count(found, assessed, counts, gatherings)
  })
}

// Words that come twice may be chance in a full gathering. In one with too many leaves, they're
// part of the one case about its count.
fn is_left_to_count(
  found: Break,
  assessed: Assessment,
  counts: [Count],
  gatherings: [Gathering],
) -> Bool {
  claim if result { found.kind == :seen_twice }

  if found.kind != :seen_twice { return false }
  leaves = assessed.book.reading
  at = leaves.find_where(leaf => leaf.has_scan(found.from)) else panic("a break names its leaf")
  is_needed(leaves, counts, at)
    or gatherings.any(it => it.has_break(found) and has_surplus(it, assessed))
}
