// What `review` claims, each under a name. These are never run, and README.md has them in a user's
// words.
import ./agenda { is_left_to_count }
import ./assessment { assess }
import ./breaks { Break, find_breaks, lies_between, loose_end_of }
import ./counts { count_leaves }
import ./gaps { is_drawn }
import ./gatherings { drawn_in }
import ./jumps { is_in_a_jump }
import ./leaves { Leaf, names_in, pages_in }
import ./manuscript { Judgment, finding_of, verdict_on }
import ./numbering { is_at_jump }
import ./preview { is_spare }
import ./proposals { is_sound }
import ./repeats { loses_no_words }
import ./review { Review }
import ./words { have_different_words }

// A break leaves the queue only by being mended or judged, unless it's just that some words come
// twice, and the count of leaves answers that.
pub spec fn no_break_is_passed_over(checked: Review, judgments: [Judgment]) -> Bool {
  assessed = assess(checked.book, judgments)
  every found in find_breaks(checked.book.reading) {
    is_judged_or_queued(found, checked, judgments)
      or is_left_to_count(found, assessed, count_leaves(assessed), checked.gatherings)
  }
}

spec fn is_judged_or_queued(found: Break, checked: Review, judgments: [Judgment]) -> Bool {
  verdict_on(judgments, found) is not none or checked.queue.any(case => case.covers(found))
}

// So wherever a catchword isn't the next scan's opening, there's a case or a verdict.
pub spec fn no_catchword_is_passed_over(checked: Review, judgments: [Judgment]) -> Bool {
  order = pages_in(checked.book.reading)
  every at in 1..order.size {
    if have_different_words(order[at - 1].catchword, order[at].opening) {
      any found: Break {
        lies_between(found, order[at - 1], order[at])
          and is_judged_or_queued(found, checked, judgments)
      }
    }
  }
}

// The last leaf has no catchword that leads nowhere, unless that has been judged.
pub spec fn is_ending_judged(leaves: [Leaf], judgments: [Judgment]) -> Bool {
  if leaves.last() is some(last) {
    last.last_page().catchword.is_blank() or verdict_on(judgments, loose_end_of(last)) is not none
  }
}

// A verdict is in force while its break stands.
pub spec fn verdicts_stand(checked: Review, judgments: [Judgment]) -> Bool {
  every judgment in judgments {
    if finding_of(judgment) is some(finding)
        and find_breaks(checked.book.reading).has(finding.gap) {
      checked.in_force.has(judgment)
    }
  }
}

// It lapses once that break is gone. These kinds can also be shown by a count of leaves, or by the
// folio numbers.
pub spec fn verdicts_lapse(checked: Review) -> Bool {
  every judgment in checked.in_force {
    if finding_of(judgment) is some(finding)
        and finding.gap.kind is not :short_gathering | :long_gathering | :within_leaf | :jump {
      find_breaks(checked.book.reading).has(finding.gap)
    }
  }
}

// One on a jump between two leaves lapses once the numbers no longer jump there.
pub spec fn verdicts_on_jumps_lapse(checked: Review) -> Bool {
  every judgment in checked.in_force {
    if finding_of(judgment) is some(finding) and finding.gap.kind == :jump {
      is_in_a_jump(finding.gap, checked.book.reading)
    }
  }
}

// Nobody is told to give up on a leaf at a gap where the numbers jump.
pub spec fn no_loss_at_a_jump(checked: Review) -> Bool {
  every case in checked.queue {
    if case.advice is :judge(reason) and is_at_jump(checked.book.reading, case.first) {
      reason.verdict != :lost
    }
  }
}

// Nor on what a short first gathering lacks, if its first leaf has a number above 1.
pub spec fn no_loss_before_a_number_above_one(checked: Review) -> Bool {
  every case in checked.queue {
    if case.advice is :judge(reason)
        and case.first.kind == :short_gathering
        and checked.gatherings.first() is some(first)
        and first.holds(case.first.from)
        and reason.verdict == :lost {
      every leaf in checked.book.reading {
        if leaf.has_scan(case.first.from) { leaf.number() is none | some(1) }
      }
    }
  }
}

// Each repair that's proposed can be carried out, and leaves fewer flaws, or at worst as many.
pub spec fn repairs_are_sound(checked: Review) -> Bool {
  every case in checked.queue {
    if case.advice is :repair(proposal) { is_sound(checked.book, proposal) }
  }
}

// Agreeing to a repeat never sets aside the only scan that has those words.
pub spec fn repeats_lose_no_words(checked: Review) -> Bool {
  every case in checked.queue {
    if case.advice is :repair(proposal) and proposal.repair.fault == :repeated {
      loses_no_words(checked.book.reading, proposal.repair.steps)
    }
  }
}

// Each scan of the reading order has a slot in the diagrams, unless it's a repeat and a repair is
// still to be judged.
pub spec fn each_scan_is_drawn(checked: Review) -> Bool {
  every leaf in checked.book.reading {
    every name: Text {
      if leaf.has_scan(name) and not drawn_in(checked.gatherings).has(name) {
        is_spare(checked.book, leaf) and checked.queue.any(case => case.advice is :repair(_))
      }
    }
  }
}

// None has two, and no other scan has one.
pub spec fn no_more_is_drawn(checked: Review) -> Bool {
  every name: Text {
    drawn_in(checked.gatherings).count_of(name) <= Int(names_in(checked.book.reading).has(name))
  }
}

// Both scans of a break that's up for a verdict have a slot.
pub spec fn each_gap_is_drawn(checked: Review) -> Bool {
  every case in checked.queue {
    if case.advice is :judge(_) { is_drawn(checked.gatherings, case.first) }
  }
}
