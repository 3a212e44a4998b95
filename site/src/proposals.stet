// Chooses which repairs to put to the cataloger.
import ./backward_runs { find_backward_runs }
import ./book { Book }
import ./breaks { Break, flaws_in, is_at }
import ./counts { Count }
import ./extra_copies { find_extra_copies }
import ./first_attempts { find_first_attempts }
import ./latecomers { find_latecomers, is_ruled_out }
import ./leaves { Leaf }
import ./numbered_copies { find_numbered_copies }
import ./out_of_order { find_out_of_order }
import ./precedents { Precedents }
import ./progress { is_better }
import ./repair { Candidate, Repair }
import ./repairing { repaired }
import ./repeats { find_repeats, loses_no_words }
import ./selection { Selection }
import ./strays { Filler, find_fillers, find_misplaced, find_reversed }

// What calls for a repair. It fills the one `gap` that fits some leaves, or it mends `catchwords`,
// or only the folio `numbers` or a gathering's `count` show it.
pub type Ground = gap(seam: Int) | catchwords | numbers | count

// A repair, with the breaks that it would undo and the seams that it would cut.
pub data Proposal { repair: Repair, breaks: List<Break>, seams: List<Int>, ground: Ground }

// The repair can be carried out, and leaves the book better, or at least no worse if it fills a
// gap or the numbers call for it.
pub spec fn is_sound(book: Book, proposal: Proposal) -> Bool {
  opaque

  next = repaired(book, proposal.repair) else return false
  is_better(book.reading, next.reading)
    or (proposal.ground is :gap(_) | :numbers and flaws_in(next.reading) == flaws_in(book.reading))
}

// Every break at a leaf that it sets aside is among its own, so none of them gets a verdict.
pub spec fn answers_for_spares(leaves: [Leaf], proposal: Proposal) -> Bool {
  opaque

  every at in 0..leaves.size {
    if proposal.repair.steps.has(:set_aside(leaves[at].name())) {
      every found: Break {
        if is_at(found, leaves, at) { proposal.breaks.has(found) }
      }
    }
  }
}

// Repairs are offered to the selection from the strongest ground to the weakest, and each is taken
// unless an earlier one is in its way. So each can be accepted or declined without the others.
pub fn propose(
  book: Book,
  precedents: Precedents = Precedents {},
  counts: [Count] = [],
) -> List<Proposal> {
  claim every proposal in result { is_sound(book, proposal) }
  claim every proposal in result { answers_for_spares(book.reading, proposal) }
  claim every proposal in result {
    proposal.ground is not :gap(_) or proposal.repair.steps.all(step => step is not :set_aside(_))
  }

  claim every proposal in result {
    if proposal.repair.fault == :repeated { loses_no_words(book.reading, proposal.repair.steps) }
  }

  leaves = book.reading
  repeats = find_repeats(leaves, counts) + find_first_attempts(leaves, counts)
  late = find_latecomers(leaves)
  var selection = Selection(book, precedents)
  for filler in fillers_in_turn(leaves, late, repeats, precedents) {
    selection.offer_filler(filler)
  }

  turns = find_backward_runs(leaves) + find_reversed(leaves)
  mends = repeats + turns + moves_apart_from(leaves, late, precedents)
  for index in best_first(leaves, mends) { selection.offer(mends[index], :catchwords) }

  by_number = find_numbered_copies(leaves, precedents) + find_out_of_order(leaves, precedents)
  for candidate in by_number { selection.offer(candidate, :numbers) }

  for count in counts {
    // A failing catchword or another repair in the gathering may account for its extra leaves.
    if count.has_break or selection.cuts_any(count.start, count.end) { continue }
    for copies in find_extra_copies(leaves, count, precedents) { selection.offer(copies, :count) }
  }

  selection.proposals()
}

// The `late` leaves that fill a gap together have the first claim. Then come single leaves, from
// the end of the book, since an earlier one may seem to fit the gap between two later ones.
fn fillers_in_turn(
  leaves: [Leaf],
  late: [Filler],
  repeats: [Candidate],
  precedents: Precedents,
) -> List<Filler> {
  proved require every it in late { it.move.sets_nothing_aside() }
  claim every it in result { it.move.sets_nothing_aside() }

  fillers = late.filter(it => not is_ruled_out(leaves, it, precedents)) + find_fillers(leaves)

  // A stray copy of a leaf makes a false gap, which that leaf's own neighbor fits.
  fillers.filter(filler => not (filler.is_joined and repeats.any(it => it.seams.has(filler.gap))))
}

// Late leaves that were declined mustn't come back as part of another move.
fn moves_apart_from(leaves: [Leaf], late: [Filler], precedents: Precedents) -> List<Candidate> {
  claim every it in result { it.sets_nothing_aside() }

  refused_gaps = late.filter(it => is_ruled_out(leaves, it, precedents)).map(it => it.gap)
  find_misplaced(leaves).filter(it => not it.seams.any(seam => refused_gaps.has(seam)))
}

// The indexes of the candidates, by the breaks that they mend and then by the links that they gain.
fn best_first(leaves: [Leaf], candidates: [Candidate]) -> List<Int> {
  merits = candidates.map(it => (it.breaks_mended(leaves), it.links_gained(leaves)))
  merits.sorted_indexes((a, b) => a > b)
}
