// Works out all that the page shows from a manuscript's scans and judgments, in stages.
import ./agenda { are_jumps_judged, are_surpluses_judged, make_agenda }
import ./assessment { assess }
import ./book { Book, names_own_scans, no_leaf_has_a_cover }
import ./breaks { different_words_make_a_break }
import ./counts { count_leaves }
import ./covers { Cover, place_covers }
import ./gatherings { Gathering }
import ./leaves { scans_of }
import ./manuscript { Judgment, Manuscript }
import ./preview { preview_of }
import ./promises {
  each_gap_is_drawn, each_scan_is_drawn, is_ending_judged, no_break_is_passed_over,
  no_catchword_is_passed_over, no_loss_at_a_jump, no_loss_before_a_number_above_one,
  no_more_is_drawn, repairs_are_sound, repeats_lose_no_words, verdicts_lapse,
  verdicts_on_jumps_lapse, verdicts_stand,
}
import ./proposals { is_sound, propose }
import ./queue { Case, make_queue }
import ./replay { are_at, has_words_of_repeats, replay }

// `book` has only the repairs that were accepted. The gatherings are those of the book as it would
// be with the proposed repairs too, since a repeated or misplaced leaf would spoil their counts.
// `positions` says where each judgment that's in force is among the manuscript's.
pub data Review {
  book: Book,
  covers: List<Cover>,
  gatherings: List<Gathering>,
  queue: List<Case>,
  in_force: List<Judgment>,
  positions: List<Size>,
}

pub fn review(manuscript: Manuscript) -> Review {
  spec judgments = manuscript.judgments

  // These are the manuscript's own leaves, so what book.stet proves holds for its scans.
  claim scans_of(result.book.paired) == manuscript.scans.pages()
  claim result.covers == place_covers(manuscript.scans.all, result.book.reading)

  // Nothing is rearranged until the cataloger says so, and no later change loses a repeat's words.
  claim if judgments.is_empty() { scans_of(result.book.reading) == manuscript.scans.pages() }
  claim has_words_of_repeats(result.book, result.in_force)

  // What comes into the queue.
  claim no_break_is_passed_over(result, judgments)
  claim no_catchword_is_passed_over(result, judgments)
  claim if result.queue.is_empty() { is_ending_judged(result.book.reading, judgments) }
  claim if result.queue.is_empty() { are_surpluses_judged(result.gatherings, judgments) }
  claim if result.queue.is_empty() { are_jumps_judged(result.book.reading, judgments) }

  // What's proposed, and what's drawn.
  claim no_loss_at_a_jump(result)
  claim no_loss_before_a_number_above_one(result)
  claim repairs_are_sound(result)
  claim repeats_lose_no_words(result)
  claim each_scan_is_drawn(result)
  claim no_more_is_drawn(result)
  claim each_gap_is_drawn(result)

  // Only the cataloger's own judgments are in force, each with a position by which it's reopened.
  claim every judgment in result.in_force { judgments.has(judgment) }
  claim are_at(result.in_force, result.positions, judgments)
  claim verdicts_stand(result, judgments)
  claim verdicts_lapse(result)
  claim verdicts_on_jumps_lapse(result)

  replayed = replay(manuscript)
  assessed = assess(replayed.book, manuscript.judgments)
  counts = count_leaves(assessed)
  proposals = propose(replayed.book, replayed.precedents(), counts)
  preview = preview_of(assessed, proposals.filter(it => not it.breaks.is_empty()))
  agenda = make_agenda(assessed, counts, preview)
  queue = make_queue(replayed.book, preview, agenda.open)
  (in_force, positions) = replayed.in_force(agenda.standing, manuscript.judgments)
  covers = place_covers(manuscript.scans.all, replayed.book.reading)

  // The stages speak of breaks, and the claim about catchwords speaks of pages.
  proof different_words_make_a_break(replayed.book.reading, assessed.breaks)
  Review {
    book: take replayed.book,
    covers,
    gatherings: take preview.gatherings,
    queue,
    in_force,
    positions,
  }
}

// No verdict is proposed at a cover or a chart, and no step of a repair names one.
pub proof fn no_case_names_a_cover(
  manuscript: Manuscript,
  checked: Review,
  case: Case,
  name: Text,
) {
  require checked == review(manuscript) and checked.queue.has(case)
  require manuscript.scans.has_cover(name)
  claim match case.advice {
    :judge(_) => case.first.from != name and case.first.to != name
    :repair(proposal) => every step in proposal.repair.steps { not step.scans().has(name) }
  }

  no_leaf_has_a_cover(manuscript.scans, checked.book, name)

  // A repair that can be carried out only names the book's own scans.
  if case.advice is :repair(proposal) {
    prove is_sound(checked.book, proposal)
    prove proposal.repair.steps.all(step => names_own_scans(checked.book, step))
  }
}
