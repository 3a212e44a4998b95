// Chooses which repairs to put to the cataloger.
import ./backward_runs { find_backward_runs }
import ./book { Book, Step, leaf_names_differ }
import ./breaks { Break, break_at_seam, break_in_leaf, break_on, flaws_in, is_at }
import ./counts { Count }
import ./extra_copies { find_extra_copies }
import ./first_attempts { find_first_attempts }
import ./latecomers { find_latecomers, is_ruled_out }
import ./leaves { Leaf }
import ./numbered_copies { Copies, find_numbered_copies }
import ./out_of_order { Stray, find_out_of_order }
import ./precedents { Precedents }
import ./progress { is_better, is_progress }
import ./repair { Candidate, Repair }
import ./repairing { repaired }
import ./repeats { are_all_spare, fewer_steps_lose_no_words, find_repeats, loses_no_words }
import ./strays { Filler, find_fillers, find_misplaced, find_reversed }

// A repair, with the breaks that it would undo and the seams that it would cut. If it moves leaves
// into the one gap that fits them, it `fills` that gap. It `is_by_number` if only the folio numbers
// call for it.
pub data Proposal {
  repair: Repair,
  breaks: List<Break>,
  seams: List<Int>,
  fills: Break?,
  is_by_number: Bool = false,
}

// The repair can be carried out, and leaves the book better, or at least no worse if it fills a
// gap or the numbers call for it.
pub spec fn is_sound(book: Book, proposal: Proposal) -> Bool {
  opaque

  next = repaired(book, proposal.repair) else return false
  is_better(book.reading, next.reading)
    or ((proposal.fills is not none or proposal.is_by_number)
      and flaws_in(next.reading) == flaws_in(book.reading))
}

// Every break at a leaf that it sets aside is among its own, so none of them gets a verdict.
pub spec fn answers_for_spares(leaves: [Leaf], proposal: Proposal) -> Bool {
  opaque

  every at in 0..leaves.size {
    if proposal.repair.steps.has(:set_aside(leaves[at].name())) {
      every found: Break {
        if is_at(found, leaves, at) { proposal.breaks.has(found) }
      }
    }
  }
}

// Gaps are filled first. Of the other repairs, those that mend the most are chosen first, and then
// those that the numbers call for. No two touch the same seam, so each can be accepted or declined
// without the others.
pub fn propose(
  book: Book,
  precedents: Precedents = Precedents {},
  counts: [Count] = [],
) -> List<Proposal> {
  claim every proposal in result { is_sound(book, proposal) }
  claim every proposal in result { answers_for_spares(book.reading, proposal) }
  claim every proposal in result {
    proposal.fills is none or proposal.repair.steps.all(step => step is not :set_aside(_))
  }

  claim every proposal in result {
    if proposal.repair.fault == :repeated { loses_no_words(book.reading, proposal.repair.steps) }
  }

  leaves = book.reading
  repeats = find_repeats(leaves, counts) + find_first_attempts(leaves, counts)
  late = find_latecomers(leaves)
  fillers = choose_fillers(
    leaves,
    late.filter(it => not is_ruled_out(leaves, it, precedents)),
    precedents,
    repeats,
  )

  // Late leaves that were declined mustn't come back as part of another move.
  refused_gaps = late.filter(it => is_ruled_out(leaves, it, precedents)).map(it => it.gap)
  moves = find_misplaced(leaves).filter(it => not it.seams.any(seam => refused_gaps.has(seam)))
  candidates = repeats + find_backward_runs(leaves) + find_reversed(leaves) + moves
  merits = candidates.map(it => (it.breaks_mended(leaves), it.links_gained(leaves)))
  var taken = Set<Int>(), spares = List<Step>()
  var chosen = proposing_fillers(book, fillers)
  for index in merits.sorted_indexes((a, b) => a > b) {
    candidate = candidates[index]
    if precedents.was_declined(candidate.repair) or candidate.seams.any(seam => taken.has(seam)) {
      continue
    }

    if fillers.any(filler => is_in_the_way(candidate, filler)) { continue }
    proposal = proposing(book, candidate, none) else continue
    if candidate.repair.fault == :repeated {
      // Two stray copies would each be proposed as a repeat of the other.
      if not are_all_spare(leaves, copy spares + candidate.repair.steps) { continue }
      proof fewer_steps_lose_no_words(leaves, spares, candidate.repair.steps)
      spares.extend(candidate.repair.steps)
    }

    for seam in candidate.seams { taken.add(seam) }

    chosen.push(proposal)
  }

  cut = Set.of(chosen.flat_map(it => it.seams))
  chosen.append(propose_by_number(book, precedents, cut, spares))
  for count in counts {
    invariant every it in chosen { is_fit(book, it) }

    if count.has_break { continue }

    // Another repair in the gathering may account for its extra leaves.
    if chosen.any(it => it.seams.any(seam => count.start <= seam <= count.end)) { continue }
    for candidate in find_extra_copies(leaves, count, precedents) {
      if proposing_copies(book, candidate) is some(proposal) { chosen.push(proposal) }
    }
  }

  chosen
}

// All that `propose` claims of each proposal.
spec fn is_fit(book: Book, proposal: Proposal) -> Bool {
  opaque

  is_sound(book, proposal)
    and answers_for_spares(book.reading, proposal)
    and (proposal.fills is none or proposal.repair.steps.all(step => step is not :set_aside(_)))
    and if proposal.repair.fault == :repeated {
      loses_no_words(book.reading, proposal.repair.steps)
    }
}

fn proposing_fillers(book: Book, fillers: [Filler]) -> List<Proposal> {
  proved require every it in fillers { it.move.sets_nothing_aside() }
  claim every proposal in result { is_fit(book, proposal) }

  var chosen = List<Proposal>()
  for filler in fillers {
    chosen.push(proposing(book, filler.move, break_at_seam(book.reading, filler.gap)) else continue)
  }

  chosen
}

fn propose_by_number(
  book: Book,
  precedents: Precedents,
  take taken: Set<Int>,
  spares: [Step],
) -> List<Proposal> {
  claim every proposal in result { is_fit(book, proposal) }

  var chosen = List<Proposal>()
  for copies in find_numbered_copies(book.reading, precedents) {
    if copies.spares.seams.any(seam => taken.has(seam)) { continue }

    // The run that would stay may itself be proposed as a repeat.
    if not are_all_spare(book.reading, spares + copies.spares.repair.steps) { continue }
    chosen.push(proposing_numbered(book, copies) else continue)
    for seam in copies.spares.seams { taken.add(seam) }
  }

  for stray in find_out_of_order(book.reading, precedents) {
    if stray.move.seams.any(seam => taken.has(seam)) { continue }
    chosen.push(proposing_stray(book, stray) else continue)
    for seam in stray.move.seams { taken.add(seam) }
  }

  chosen
}

// The copy that's kept may be the one whose words were seen to come twice.
fn proposing_numbered(book: Book, copies: Copies) -> Proposal? {
  proved require copies.spares.undoes_spares(book.reading)
  claim if result is some(proposal) { is_fit(book, proposal) }

  var proposal = try proposing_copies(book, copies.spares)
  seen_twice = copies.kept
    .filter_map(at => break_in_leaf(book.reading, at))
    .filter(found => found.kind == :seen_twice)

  proposal.breaks.extend(seen_twice)
  proposal.is_by_number = true
  proposal
}

// No catchword need fail at the leaf, so it has a break of its own.
fn proposing_stray(book: Book, stray: Stray) -> Proposal? {
  proved require stray.move.sets_nothing_aside()
  claim if result is some(proposal) { is_fit(book, proposal) }

  var proposal = try proposing(book, stray.move, none, is_by_number: true)
  proposal.breaks.push(break_on(book.reading[stray.at], :out_of_order))
  proposal
}

fn proposing_copies(book: Book, candidate: Candidate) -> Proposal? {
  proved require candidate.undoes_spares(book.reading)
  claim if result is some(proposal) { is_fit(book, proposal) }

  if not are_all_spare(book.reading, candidate.repair.steps) { return none }
  proposing(book, candidate, none)
}

// Tries the repair on the book, and returns none if it doesn't work.
fn proposing(
  book: Book,
  candidate: Candidate,
  fills: Break?,
  is_by_number: Bool = false,
) -> Proposal? {
  proved require candidate.undoes_spares(book.reading)
  claim if result is some(proposal) { answers_for_spares(book.reading, proposal) }
  claim if result is some(proposal) {
    proposal.repair == candidate.repair and proposal.fills == fills and is_sound(book, proposal)
  }

  proof leaf_names_differ(book)
  next = try repaired(book, candidate.repair)
  if not is_progress(book.reading, next.reading, fills is not none or is_by_number) { return none }

  // Copies that no catchword shows have no break yet, so the first is given one.
  var breaks = candidate.breaks(book.reading)
  if breaks.is_empty() and candidate.repair.fault == :repeated {
    breaks.push(break_on(book.reading[candidate.reworked[0]], :seen_twice))
  }

  Proposal { repair: candidate.repair, breaks, seams: candidate.seams, fills, is_by_number }
}

// Leaves that were scanned one after another may each go to a gap of their own, so fillers can
// share the seams that they leave. But no gap is filled twice, or loses a leaf at its side. Later
// leaves have the first claim, since an earlier one may seem to fit the gap between two of them,
// and before them come the `late` ones that fill a gap together.
fn choose_fillers(
  leaves: [Leaf],
  late: [Filler],
  precedents: Precedents,
  repeats: [Candidate],
) -> List<Filler> {
  proved require every it in late { it.move.sets_nothing_aside() }
  claim every it in result { it.move.sets_nothing_aside() }

  var cut = Set<Int>(), filled = Set<Int>(), moved = Set<Int>(), chosen = List<Filler>()
  for filler in late + find_fillers(leaves) {
    if precedents.was_declined(filler.move.repair) or filler.leaves.any(at => moved.has(at)) {
      continue
    }

    if cut.has(filler.gap) or filler.move.seams.any(seam => filled.has(seam)) { continue }

    // A stray copy of a leaf makes a false gap, which that leaf's own neighbor fits.
    if filler.is_joined and repeats.any(it => it.seams.has(filler.gap)) { continue }
    for seam in filler.move.seams { cut.add(seam) }
    for at in filler.leaves { moved.add(at) }

    filled.add(filler.gap)
    chosen.push(filler)
  }

  chosen
}

// Setting a neighbor aside doesn't change where a filler belongs.
fn is_in_the_way(candidate: Candidate, filler: Filler) -> Bool {
  if candidate.repair.fault == :repeated {
    return filler.move.repair.steps.any(step => {
      step is :move(first, last, _)
        and (candidate.repair.steps.has(:set_aside(first))
          or candidate.repair.steps.has(:set_aside(last)))
    })
  }

  candidate.seams.any(seam => filler.move.seams.has(seam))
}
