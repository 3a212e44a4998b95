// The repairs that have been chosen so far, and the one check that each has to pass to join them.
import ./book { Book, Step, leaf_names_differ }
import ./breaks { Break, break_in_leaf, break_on }
import ./leaves { Leaf }
import ./precedents { Precedents }
import ./progress { is_progress }
import ./proposals { Ground, Proposal, answers_for_spares, is_sound }
import ./repair { Candidate }
import ./repairing { repaired }
import ./repeats { are_all_spare, fewer_steps_lose_no_words, loses_no_words }
import ./strays { Filler }

// `cut` has each seam that a chosen repair cuts, with that repair's ground. `spares` are the steps
// of the repeats that catchwords show.
pub type Selection {
  book: read Book,
  precedents: read Precedents,
  chosen: List<Proposal> = [],
  cut: Map<Int, Ground> = Map(),
  fillers: List<Filler> = [],
  spares: List<Step> = [],
}
  claim every proposal in @chosen { is_fit(@book, proposal) }

// All that `propose` claims of each proposal.
spec fn is_fit(book: Book, proposal: Proposal) -> Bool {
  is_sound(book, proposal)
    and answers_for_spares(book.reading, proposal)
    and (proposal.ground is not :gap(_) or proposal.repair.steps.all(it => it is not :set_aside(_)))
    and if proposal.repair.fault == :repeated {
      loses_no_words(book.reading, proposal.repair.steps)
    }
}

pub fn Selection.new(book: Book, precedents: Precedents) -> Selection {
  Selection { book, precedents }
}

pub fn Selection.proposals(take self) -> List<Proposal> { @chosen }

// Whether any seam from `first` to `last` is cut.
pub fn Selection.cuts_any(self, first: Int, last: Int) -> Bool {
  any seam in first..=last { @cut.has(seam) }
}

pub fn Selection.offer_filler(edit self, filler: Filler) {
  proved require filler.move.sets_nothing_aside()
  claim @book == old @book

  if @precedents.was_declined(filler.move.repair) { return }
  if @fillers.any(earlier => are_rivals(earlier, filler)) { return }
  @fillers.push(filler)
  @offer(filler.move, :gap(filler.gap))
}

pub fn Selection.offer(edit self, candidate: Candidate, ground: Ground) {
  proved require candidate.undoes_spares(@book.reading)
  proved require ground is not :gap(_) or candidate.sets_nothing_aside()
  claim @book == old @book

  if @precedents.was_declined(candidate.repair) or not @is_free(candidate, ground) { return }
  proposal = tried(@book, candidate, ground) else return
  if candidate.repair.fault == :repeated {
    // Two stray copies would each be proposed as a repeat of the other, and so might a numbered run
    // and its copy. Those that a count shows have their copies in a gathering that has no repair.
    others: List<Step> = if ground == :count { [] } else { @spares }
    if not are_all_spare(@book.reading, others + candidate.repair.steps) { return }
    proof fewer_steps_lose_no_words(@book.reading, others, candidate.repair.steps)
    if ground == :catchwords { @spares.extend(candidate.repair.steps) }
  }

  for seam in candidate.seams { @cut[seam] = ground }

  @chosen.push(proposal)
}

// No two repairs cut the same seam, except that a filler may share its seams with another filler or
// with a repeat that catchwords show.
fn Selection.is_free(self, candidate: Candidate, ground: Ground) -> Bool {
  match ground {
    :gap(_) => true
    :catchwords => candidate.seams.all(seam => @cut.get(seam) is none | some(:gap(_)))
      and not @fillers.any(filler => is_in_the_way(candidate, filler))
    :numbers | :count => candidate.seams.all(seam => not @cut.has(seam))
  }
}

// Leaves that were scanned one after another may each go to a gap of their own, so fillers can
// share the seams that they leave. But no leaf moves twice, and no gap is filled twice or loses a
// leaf at its side.
fn are_rivals(one: Filler, other: Filler) -> Bool {
  one.move.seams.has(other.gap)
    or other.move.seams.has(one.gap)
    or one.leaves.any(at => other.leaves.has(at))
}

// Setting a neighbor aside doesn't change where a filler belongs.
fn is_in_the_way(candidate: Candidate, filler: Filler) -> Bool {
  if candidate.repair.fault == :repeated {
    return filler.move.repair.steps.any(step => {
      step is :move(first, last, _)
        and (candidate.repair.steps.has(:set_aside(first))
          or candidate.repair.steps.has(:set_aside(last)))
    })
  }

  candidate.seams.any(seam => filler.move.seams.has(seam))
}

// Tries the repair on the book, and returns none if it doesn't work.
fn tried(book: Book, candidate: Candidate, ground: Ground) -> Proposal? {
  proved require candidate.undoes_spares(book.reading)
  claim if result is some(proposal) { answers_for_spares(book.reading, proposal) }
  claim if result is some(proposal) {
    proposal.repair == candidate.repair and proposal.ground == ground and is_sound(book, proposal)
  }

  proof leaf_names_differ(book)
  next = try repaired(book, candidate.repair)

  // A leaf that fills a gap, or that its number places, may part from neighbors that it joined by
  // chance. So such a repair only has to leave no more flaws.
  may_tie = ground is :gap(_) | :numbers
  if not is_progress(book.reading, next.reading, may_tie) { return none }

  // Copies that no catchword shows have no break yet, so the first is given one.
  var breaks = candidate.breaks(book.reading)
  if breaks.is_empty() and candidate.repair.fault == :repeated {
    breaks.push(break_on(book.reading[candidate.reworked[0]], :seen_twice))
  }

  breaks.append(breaks_by_number(book.reading, candidate))
  Proposal { repair: candidate.repair, breaks, seams: candidate.seams, ground }
}

// The breaks of the leaves whose numbers call for a repair, where no catchword need fail.
fn breaks_by_number(leaves: [Leaf], candidate: Candidate) -> List<Break> {
  if candidate.repair.fault != :repeated {
    return candidate.numbered.map(at => break_on(leaves[at], :out_of_order))
  }

  // The copy that's kept may be the one whose words were seen to come twice.
  on_kept = candidate.numbered.filter_map(at => break_in_leaf(leaves, at))
  on_kept.filter(found => found.kind == :seen_twice)
}
