// Replays the cataloger's judgments on the scans, and works out what's left to judge.
import ./absences { draw_jumps }
import ./assessment { Assessment, assess }
import ./book { Book, no_leaf_has_a_cover, no_scan_is_added, stays_or_is_set_aside }
import ./breaks {
  Break, different_words_make_a_break, find_breaks, lies_between, loose_end_of, touches,
}
import ./counts { Count, count_leaves }
import ./covers { Cover, place_covers }
import ./gaps { Finding, Reason, Verdict, diagnose, is_drawn, is_in, starts_above_one }
import ./gatherings { Gathering, drawn_in }
import ./jumps {
  Jump, every_jump_has_a_break, find_jumps, is_between, is_in_a_jump, own_breaks,
  own_breaks_are_in_the_book,
}
import ./layout { breaks_at_marks, gather }
import ./leaves {
  Leaf, Page, is_side_of, names_are_scans, names_in, pages_in, scans_are_named, scans_of,
}
import ./manuscript { Judgment, Manuscript, Ruling, finding_of, verdict_on }
import ./numbering { course_at, is_at_jump, is_jump }
import ./proposals { Proposal, answers_for_spares, is_sound, propose }
import ./repair { Repair }
import ./repairing { bears_words, have_words, keeps_words, repaired, words_stay_or_are_set_aside }
import ./repeats { is_needed, loses_no_words }
import ./surplus { find_surpluses, has_surplus }
import ./words { have_different_words }

part proofs/review

pub type Advice = repair(Proposal) | judge(Reason)

// An item in the queue. One slip can cause several breaks, which are then judged together, and
// `first` is the earliest that's still open, or else a judged one that the repair would mend.
pub data Case { first: Break, advice: Advice }

pub fn Case.covers(self, found: Break) -> Bool {
  @first == found or (@advice is :repair(proposal) and proposal.breaks.has(found))
}

fn Case.is_by_number(self) -> Bool { @advice is :repair(proposal) and proposal.is_by_number }

// The ruling that agrees with the advice.
pub fn Case.advised(self) -> Ruling {
  match @advice {
    :repair(proposal) => :accepted(proposal.repair)
    :judge(reason) => :settled(Finding { gap: @first, verdict: reason.verdict })
  }
}

// `book` has only the repairs that were accepted. The gatherings are those of the book as it would
// be with the proposed repairs too, since a repeated or misplaced leaf would spoil their counts.
// `positions` says where each judgment that's in force is among the manuscript's.
pub data Review {
  book: Book,
  covers: List<Cover>,
  gatherings: List<Gathering>,
  queue: List<Case>,
  in_force: List<Judgment>,
  positions: List<Size>,
}

pub fn review(manuscript: Manuscript) -> Review {
  // These are the manuscript's own leaves, so what book.stet proves holds for its scans.
  claim scans_of(result.book.paired) == manuscript.scans.pages()
  claim result.covers == place_covers(manuscript.scans.all, result.book.reading)

  // Nothing is rearranged until the cataloger says so.
  claim if manuscript.judgments.is_empty() {
    scans_of(result.book.reading) == manuscript.scans.pages()
  }

  // A break leaves the queue only by being mended or judged, unless it's just that some words come
  // twice, and the count of leaves answers that.
  spec all = assess(result.book, manuscript.judgments)
  claim every found in find_breaks(result.book.reading) {
    verdict_on(manuscript.judgments, found) is not none
      or result.queue.any(case => case.covers(found))
      or is_left_to_count(found, all, count_leaves(all), result.gatherings)
  }

  // So wherever a catchword isn't the next scan's opening, there's a case or a verdict.
  spec order = pages_in(result.book.reading)
  claim every at in 1..order.size {
    if have_different_words(order[at - 1].catchword, order[at].opening) {
      any found: Break {
        lies_between(found, order[at - 1], order[at])
          and (verdict_on(manuscript.judgments, found) is not none
            or result.queue.any(case => case.covers(found)))
      }
    }
  }

  // A verdict is in force while its break stands, and only the cataloger's own judgments are.
  claim every judgment in manuscript.judgments {
    if finding_of(judgment) is some(finding) and find_breaks(result.book.reading).has(finding.gap) {
      result.in_force.has(judgment)
    }
  }

  claim every judgment in result.in_force { manuscript.judgments.has(judgment) }

  // Each is listed with a position of its own, by which it's reopened.
  claim are_at(result.in_force, result.positions, manuscript.judgments)

  // It lapses once that break is gone. These kinds can also be shown by a count of leaves, or by
  // the folio numbers.
  claim every judgment in result.in_force {
    if finding_of(judgment) is some(finding)
        and finding.gap.kind is not :short_gathering | :long_gathering | :within_leaf | :jump {
      find_breaks(result.book.reading).has(finding.gap)
    }
  }

  // One on a jump between two leaves lapses once the numbers no longer jump there.
  claim every judgment in result.in_force {
    if finding_of(judgment) is some(finding) and finding.gap.kind == :jump {
      is_in_a_jump(finding.gap, result.book.reading)
    }
  }

  // The queue is never empty while the last leaf's catchword leads nowhere and hasn't been judged.
  claim if result.queue.is_empty() and result.book.reading.last() is some(last) {
    last.last_page().catchword.is_blank()
      or verdict_on(manuscript.judgments, loose_end_of(last)) is not none
  }

  // Nor while a gathering has one or two leaves too many, unless its count has been judged, or a
  // break in it has been judged to be a gap.
  claim if result.queue.is_empty() {
    are_surpluses_judged(result.gatherings, manuscript.judgments)
  }

  // Nor while the numbers jump, and no case between those two leaves has been judged.
  claim if result.queue.is_empty() { are_jumps_judged(result.book.reading, manuscript.judgments) }

  // Nobody is told to give up on a leaf at a gap where they jump.
  claim every case in result.queue {
    if case.advice is :judge(reason) and is_at_jump(result.book.reading, case.first) {
      reason.verdict != :lost
    }
  }

  // Nor on what a short first gathering lacks, if its first leaf has a number above 1.
  claim every case in result.queue {
    if case.advice is :judge(reason)
        and case.first.kind == :short_gathering
        and result.gatherings.first() is some(first)
        and first.holds(case.first.from)
        and reason.verdict == :lost {
      every leaf in result.book.reading {
        if leaf.has_scan(case.first.from) { leaf.number() is none | some(1) }
      }
    }
  }

  // Each repair that's proposed can be carried out, and leaves fewer flaws, or at worst as many.
  claim every case in result.queue {
    if case.advice is :repair(proposal) { is_sound(result.book, proposal) }
  }

  // Agreeing to a repeat never sets aside the only scan that has those words.
  claim every case in result.queue {
    if case.advice is :repair(proposal) and proposal.repair.fault == :repeated {
      loses_no_words(result.book.reading, proposal.repair.steps)
    }
  }

  // That's still so of the reading order, whatever has been corrected, removed or reopened since.
  claim has_words_of_repeats(result.book, result.in_force)

  // Each scan of the reading order has a slot in the diagrams, unless it's a repeat and a repair
  // is still to be judged. None has two, and no other scan has one.
  spec drawn = drawn_in(result.gatherings)
  claim every name: Text {
    drawn.count_of(name) <= Int(names_in(result.book.reading).has(name))
  }

  claim every case in result.queue {
    if case.advice is :judge(_) { is_drawn(result.gatherings, case.first) }
  }

  claim every leaf in result.book.reading {
    every name: Text {
      if leaf.has_scan(name) and not drawn.has(name) {
        is_spare(result.book, leaf) and result.queue.any(case => case.advice is :repair(_))
      }
    }
  }

  (book, applied, applied_at) = replay(manuscript)
  assessed = assess(book, manuscript.judgments)
  proof different_words_make_a_break(book.reading, assessed.breaks)
  counts = count_leaves(assessed)
  proposals = propose(book, declined(applied), counts, accepted(applied))
    .filter(it => not it.breaks.is_empty())
  proposed = as_proposed(book, proposals)
  jumps_left = find_jumps(proposed.reading)
  (gatherings, shortfalls) = gather_as_proposed(proposed, jumps_left, applied)
  proof drawn_unless_proposed(book, proposals, gatherings)
  proof drawn_breaks_are_in_the_book(book, proposals, gatherings)
  proof proposed_aside_is_spare(book, proposals)
  open = still_open(assessed, counts, gatherings)
  (surpluses, due) = find_surpluses(gatherings, assessed, proposals, open)
  jumps = own_breaks(find_jumps(book.reading))

  // A jump that the proposed repairs would shift or take away waits for them.
  lasting = own_breaks(jumps_left).filter(found => jumps.has(found))
  prove if proposals.is_empty() { jumps.all(found => lasting.has(found)) }
  proof own_breaks_are_in_the_book(proposed.reading, jumps_left)
  proof own_breaks_are_in_the_book(book.reading, find_jumps(book.reading))
  miscounts =
    (shortfalls + due + lasting).filter(found => verdict_on(manuscript.judgments, found) is none)
  unjudged = open + miscounts
  prove if unjudged.is_empty() and proposals.is_empty() {
    are_surpluses_judged(gatherings, manuscript.judgments)
  }

  prove if unjudged.is_empty() and proposals.is_empty() {
    every found in jumps { verdict_on(manuscript.judgments, found) is not none }
  }

  prove if unjudged.is_empty() and proposals.is_empty() {
    are_jumps_judged(book.reading, manuscript.judgments)
  } by {
    jumps_are_judged(book.reading, manuscript.judgments)
  }

  queue = cases(book, proposed, gatherings, proposals, unjudged)
  prove proposals.is_empty() or queue.any(case => case.advice is :repair(_))
  prove unjudged.is_empty() or queue.any(case => case.covers(unjudged[0]))
  prove if queue.is_empty() { unjudged.is_empty() and proposals.is_empty() }
  standing = assessed.breaks + shortfalls + surpluses + jumps
  in_force = applied.filter(judgment => is_about(judgment, standing))
  positions = applied_at.filter(at => is_about(manuscript.judgments[at], standing))
  proof filtering_keeps_positions(applied, applied_at, manuscript.judgments, standing)
  covers = place_covers(manuscript.scans.all, book.reading)
  Review { book, covers, gatherings, queue, in_force, positions }
}

// No verdict is proposed at a cover or a chart, and no step of a repair names one.
pub proof fn no_case_names_a_cover(
  manuscript: Manuscript,
  checked: Review,
  case: Case,
  name: Text,
) {
  require checked == review(manuscript) and checked.queue.has(case)
  require manuscript.scans.has_cover(name)
  claim match case.advice {
    :judge(_) => case.first.from != name and case.first.to != name
    :repair(proposal) => every step in proposal.repair.steps { not step.scans().has(name) }
  }

  no_leaf_has_a_cover(manuscript.scans, checked.book, name)
}

spec fn are_at(chosen: [Judgment], positions: [Size], all: [Judgment]) -> Bool {
  positions.size == chosen.size
    and (every index, at in positions { at < all.size and all[at] == chosen[index] })
    and (every index in 1..positions.size { positions[index - 1] < positions[index] })
}

spec fn are_surpluses_judged(gatherings: [Gathering], judgments: [Judgment]) -> Bool {
  every gathering in gatherings {
    gathering.basis != :overfull or any found: Break {
      gathering.has_break(found)
        and verdict_on(judgments, found) is some(verdict)
        and (found.kind == :long_gathering or verdict != :no_fault)
    }
  }
}

spec fn are_jumps_judged(leaves: [Leaf], judgments: [Judgment]) -> Bool {
  opaque

  every first in 0..leaves.size {
    every last in 0..leaves.size {
      if is_jump(leaves, first, last) {
        any found: Break {
          is_between(found, leaves, first, last) and verdict_on(judgments, found) is not none
        }
      }
    }
  }
}

// The leaf could be set aside without any words being lost.
pub spec fn is_spare(book: Book, leaf: Leaf) -> Bool {
  any repair: Repair {
    repair.steps.has(:set_aside(leaf.name())) and repaired(book, repair) is not none
  }
}

// Each page that's set aside has its words in the reading order, unless the cataloger has set it or
// its other copy aside by hand.
pub spec fn has_words_of_repeats(book: Book, judgments: [Judgment]) -> Bool {
  every spare in book.set_aside {
    every page: Page {
      if is_side_of(page, spare) and not is_aside_by_hand(judgments, spare) {
        have_words(book.reading, page) or any other in book.set_aside {
          bears_words(other, page) and is_aside_by_hand(judgments, other)
        }
      }
    }
  }
}

spec fn is_aside_by_hand(judgments: [Judgment], leaf: Leaf) -> Bool {
  any judgment in judgments { judgment.ruling == :by_hand(:set_aside(leaf.name())) }
}

// Returns the book, the judgments that could be applied to it, and their positions. One whose
// leaves have gone, or a repeat whose other copy has, is passed over but not forgotten. It applies
// again if they come back.
fn replay(manuscript: Manuscript) -> (Book, List<Judgment>, List<Size>) {
  claim are_at(result.1, result.2, manuscript.judgments)
  claim scans_of(result.0.paired) == manuscript.scans.pages()
  claim if manuscript.judgments.is_empty() { result.0.reading == result.0.paired }
  claim has_words_of_repeats(result.0, result.1)
  claim every judgment in result.1 { manuscript.judgments.has(judgment) }
  claim every judgment in manuscript.judgments {
    judgment.ruling is not :settled(_) or result.1.has(judgment)
  }

  var book = Book(manuscript.scans), applied = List<Judgment>(), positions = List<Size>()
  for at, judgment in manuscript.judgments {
    invariant are_at(applied, positions, manuscript.judgments) and positions.all(it => it < at)
    invariant has_words_of_repeats(book, applied)

    spec before = book
    match judgment.ruling {
      :accepted(repair) => book = repaired(book, repair) else continue
      :by_hand(step) => book = book.after([step]) else continue
      :declined(_) | :settled(_) => {}
    }

    proof judgment_keeps_words(before, book, applied, judgment)
    applied.push(judgment)
    positions.push(at)
  }

  (book, applied, positions)
}

fn declined(judgments: [Judgment]) -> List<Repair> {
  judgments.filter_map(it => if it.ruling is :declined(repair) { repair } else { none })
}

fn accepted(judgments: [Judgment]) -> List<Repair> {
  judgments.filter_map(it => if it.ruling is :accepted(repair) { repair } else { none })
}

// A verdict lapses while its break is gone, as it is once the missing scans have been added.
fn is_about(judgment: Judgment, breaks: [Break]) -> Bool {
  judgment.ruling is not :settled(finding) or breaks.has(finding.gap)
}

fn still_open(assessed: Assessment, counts: [Count], gatherings: [Gathering]) -> List<Break> {
  claim every found in result { assessed.breaks.has(found) }
  claim every found in assessed.breaks {
    result.has(found)
      or verdict_on(assessed.judgments, found) is not none
      or is_left_to_count(found, assessed, counts, gatherings)
  }

  assessed.breaks.filter(found => {
    not assessed.is_judged(found) and not is_left_to_count(found, assessed, counts, gatherings)
  })
}

// Words that come twice may be chance in a full gathering. In one with too many leaves, they're
// part of the one case about its count.
fn is_left_to_count(
  found: Break,
  assessed: Assessment,
  counts: [Count],
  gatherings: [Gathering],
) -> Bool {
  claim if result { found.kind == :seen_twice }

  if found.kind != :seen_twice { return false }
  leaves = assessed.book.reading
  at = leaves.find_where(leaf => leaf.has_scan(found.from)) else panic("a break names its leaf")
  is_needed(leaves, counts, at)
    or gatherings.any(it => it.has_break(found) and has_surplus(it, assessed))
}

// Returns the gatherings, and the breaks that only their counts show.
fn gather_as_proposed(
  proposed: Book,
  jumps: [Jump],
  judgments: [Judgment],
) -> (List<Gathering>, List<Break>) {
  claim every found in result.1 { found.kind is :short_gathering | :within_leaf }
  claim every found in result.1 { is_drawn(result.0, found) }
  claim drawn_in(result.0) == names_in(proposed.reading)

  assessed = assess(proposed, judgments, jumps)
  open_jumps = jumps.map(jump => {
    Jump { ..jump, gaps: jump.gaps.filter(gap => verdict_on(judgments, gap) != Verdict.no_fault) }
  })

  var gatherings = gather(assessed)
  draw_jumps(edit gatherings, proposed.reading, open_jumps, assessed.gaps)
  at_marks = breaks_at_marks(assessed, shortfalls_of(gatherings))
  more_gaps = at_marks.filter(gap => verdict_on(judgments, gap) != Verdict.no_fault)
  if not more_gaps.is_empty() {
    gatherings = gather(Assessment { ..assessed, gaps: Set.of(assessed.gaps.keys() + more_gaps) })
    draw_jumps(edit gatherings, proposed.reading, open_jumps, assessed.gaps)
  }

  shortfalls = at_marks + shortfalls_of(gatherings)
  prove every at in 0..proposed.reading.size {
    every name: Text {
      if proposed.reading[at].has_scan(name) { names_in(proposed.reading).has(name) }
    }
  } by {
    scans_are_named(proposed.reading, at)
  }

  (gatherings, shortfalls)
}

spec fn is_proposed_aside(proposals: [Proposal], leaf: Leaf) -> Bool {
  any proposal in proposals { proposal.repair.steps.has(:set_aside(leaf.name())) }
}

spec fn shows_as_proposed(names: [Text], book: Book, proposals: [Proposal]) -> Bool {
  (every name: Text {
    names.count_of(name) <= Int(names_in(book.reading).has(name))
  })
    and (every leaf in book.reading {
      every name: Text {
        if leaf.has_scan(name) and not is_proposed_aside(proposals, leaf) { names.has(name) }
      }
    })
}

fn as_proposed(book: Book, proposals: [Proposal]) -> Book {
  claim shows_as_proposed(names_in(result.reading), book, proposals)
  claim if proposals.is_empty() { result == book }

  var proposed = book
  for proposal in proposals {
    // Only the leaves that a proposal names have been set aside.
    invariant every at in book.set_aside.size..proposed.set_aside.size {
      is_proposed_aside(proposals, proposed.set_aside[at])
    }

    proposed = proposed.after(proposal.repair.steps) else continue
  }

  proof only_spares_go(book, proposed, proposals)
  proposed
}

fn shortfalls_of(gatherings: [Gathering]) -> List<Break> {
  claim every found in result { found.kind == :short_gathering }
  claim every found in result {
    any gathering in gatherings { gathering.slots.has(:missing(found)) }
  }

  gatherings.filter_map(gathering => {
    for slot in gathering.slots {
      if slot is :missing(gap) and gap.kind == :short_gathering { return some(gap) }
    }

    none
  })
}

fn cases(
  book: Book,
  proposed: Book,
  gatherings: [Gathering],
  proposals: [Proposal],
  open: [Break],
) -> List<Case> {
  proved require every found in open { is_in(book.reading, found) }
  proved require every found in open {
    is_drawn(gatherings, found) or proposals.any(it => it.breaks.has(found))
  }

  claim every case in result {
    if case.advice is :judge(_) { is_drawn(gatherings, case.first) }
  }

  claim every found in open { result.any(case => case.covers(found)) }

  claim every case in result {
    if case.advice is :judge(reason) and is_at_jump(book.reading, case.first) {
      reason.verdict != :lost
    }
  }

  claim every case in result {
    if case.advice is :judge(reason) and starts_above_one(book.reading, gatherings, case.first) {
      reason.verdict != :lost
    }
  }

  // No verdict is proposed for a break that a repair would mend.
  claim every case in result {
    if case.advice is :judge(_) { proposals.all(it => not it.breaks.has(case.first)) }
  }

  claim every case in result {
    if case.advice is :repair(proposal) { proposals.has(proposal) }
  }

  claim every proposal in proposals {
    proposal.breaks.is_empty() or result.any(case => case.advice is :repair(_))
  }

  var queue = List<Case>()
  for found in open {
    if queue.any(case => case.covers(found)) { continue }
    advice: Advice = match proposals.first_where(proposal => proposal.breaks.has(found)) {
      some(proposal) => :repair(proposal)
      none => :judge(
        diagnose(book.reading, gatherings, found, course_at(book.reading, proposed.reading, found))
      )
    }

    queue.push(Case { first: found, advice })
  }

  // Verdicts don't stand in the way of a repair that has come to light since they were given.
  for proposal in proposals {
    // A leaf that fills a gap is asked about at that gap.
    first = proposal.breaks.min_by(found => found != proposal.fills) else continue
    if not queue.any(case => case.covers(first)) {
      queue.push(Case { first, advice: :repair(proposal) })
    }
  }

  prove every found in open { queue.any(case => case.covers(found)) }

  by_number_first(queue)
}

// No failing catchword gives these repairs a place in the queue, and verdicts may depend on them.
fn by_number_first(queue: [Case]) -> List<Case> {
  claim result.size == queue.size
  claim every case in result { queue.has(case) }
  claim every case in queue { result.has(case) }

  queue.filter(case => case.is_by_number()) + queue.filter(case => not case.is_by_number())
}
