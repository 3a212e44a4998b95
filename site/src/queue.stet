// Makes a case of each repair that's proposed, and of each open break that no repair would mend.
import ./book { Book }
import ./breaks { Break, break_at_seam }
import ./gaps { Finding, Reason, diagnose, is_drawn, is_in, starts_above_one }
import ./manuscript { Ruling }
import ./numbering { course_at, is_at_jump }
import ./preview { Preview }
import ./proposals { Proposal }

pub type Advice = repair(Proposal) | judge(Reason)

// An item in the queue. One slip can cause several breaks, which are then judged together, and
// `first` is the earliest that's still open, or else a judged one that the repair would mend.
pub data Case { first: Break, advice: Advice }

pub fn Case.covers(self, found: Break) -> Bool {
  @first == found or (@advice is :repair(proposal) and proposal.breaks.has(found))
}

fn Case.is_by_number(self) -> Bool { @advice is :repair(proposal) and proposal.ground == :numbers }

// The ruling that agrees with the advice.
pub fn Case.advised(self) -> Ruling {
  match @advice {
    :repair(proposal) => :accepted(proposal.repair)
    :judge(reason) => :settled(Finding { gap: @first, verdict: reason.verdict })
  }
}

pub fn make_queue(book: Book, preview: Preview, open: [Break]) -> List<Case> {
  proved require every proposal in preview.proposals { not proposal.breaks.is_empty() }
  proved require every found in open { is_in(book.reading, found) }
  proved require every found in open {
    is_drawn(preview.gatherings, found) or preview.proposals.any(it => it.breaks.has(found))
  }

  claim every case in result {
    if case.advice is :judge(_) { is_drawn(preview.gatherings, case.first) }
  }

  claim every found in open { result.any(case => case.covers(found)) }

  claim every case in result {
    if case.advice is :judge(reason) and is_at_jump(book.reading, case.first) {
      reason.verdict != :lost
    }
  }

  claim every case in result {
    if case.advice is :judge(reason)
        and starts_above_one(book.reading, preview.gatherings, case.first) {
      reason.verdict != :lost
    }
  }

  claim if result.is_empty() { open.is_empty() and preview.proposals.is_empty() }

  // No verdict is proposed for a break that a repair would mend.
  claim every case in result {
    if case.advice is :judge(_) { preview.proposals.all(it => not it.breaks.has(case.first)) }
  }

  claim every case in result {
    if case.advice is :repair(proposal) { preview.proposals.has(proposal) }
  }

  claim preview.proposals.is_empty() or result.any(case => case.advice is :repair(_))

  var queue = List<Case>()
  for found in open {
    if queue.any(case => case.covers(found)) { continue }
    advice: Advice = match preview.proposals.first_where(proposal => proposal.breaks.has(found)) {
      some(proposal) => :repair(proposal)
      none => {
        course = course_at(book.reading, preview.proposed.reading, found)
        :judge(diagnose(book.reading, preview.gatherings, found, course))
      }
    }

    queue.push(Case { first: found, advice })
  }

  // Verdicts don't stand in the way of a repair that has come to light since they were given.
  for proposal in preview.proposals {
    // A leaf that fills a gap is asked about at that gap.
    filled = if proposal.ground is :gap(seam) { break_at_seam(book.reading, seam) } else { none }
    first = proposal.breaks.min_by(found => found != filled) else continue
    if not queue.any(case => case.covers(first)) {
      queue.push(Case { first, advice: :repair(proposal) })
    }
  }

  // Adding those took no case away.
  prove every found in open { queue.any(case => case.covers(found)) }

  by_number_first(queue)
}

// No failing catchword gives these repairs a place in the queue, and verdicts may depend on them.
fn by_number_first(queue: [Case]) -> List<Case> {
  claim result.size == queue.size
  claim every case in result { queue.has(case) }
  claim every case in queue { result.has(case) }

  queue.filter(case => case.is_by_number()) + queue.filter(case => not case.is_by_number())
}
