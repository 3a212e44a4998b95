// Finds the copies in a gathering that has one or two leaves too many. The count says that they're
// likely, so one opening word is enough, and they needn't be at a break.
import ./breaks { break_at_end }
import ./counts { Count }
import ./leaves { Leaf }
import ./likeness { are_copies_by_words }
import ./precedents { Precedents }
import ./repair { Candidate, link }
import ./repeats { has_sure_copy, setting_aside }

// Finds as many copies as there are leaves too many, or else none. Where there's a choice, those
// with several words go first, then those that no catchword calls for, and then the later ones.
pub fn find_extra_copies(leaves: [Leaf], count: Count, precedents: Precedents) -> List<Candidate> {
  claim every it in result { it.undoes_spares(leaves) }

  if count.extra is not 1 | 2 { return [] }
  own = List.filled_by(count.end - count.start, offset => count.start + offset)
  copies = own.filter(at => is_copied_among(leaves, at, own.filter(it => it != at)))
  sure = copies.filter(at => has_sure_copy(leaves, at))

  // A copy that the cataloger has kept is still one of the extra leaves.
  kept = own.filter(at => precedents.was_kept(leaves[at]))
  choices = choices_of(copies, count.extra)
    .filter(choice => {
      others = own.filter(at => not choice.has(at))
      choice.all(at => is_copied_among(leaves, at, others))
    })
    .map(choice => choice.filter(at => not kept.has(at) and not is_copied_among(leaves, at, kept)))
    .filter(choice => runs_in(choice).all(((start, end)) => can_go(leaves, start, end)))

  spares = choices.max_by(choice => merit_of(leaves, choice, sure)) else return []
  runs_in(spares).map(((start, end)) => setting_aside(leaves, start, end))
}

fn merit_of(leaves: [Leaf], choice: [Int], sure: [Int]) -> (Int, Int, Int, Int) {
  runs = runs_in(choice).map(((start, end)) => setting_aside(leaves, start, end))
  (
    choice.size,
    choice.count(at => sure.has(at)),
    runs.sum(run => run.links_gained(leaves)),
    choice.sum(),
  )
}

fn is_copied_among(leaves: [Leaf], at: Int, among: [Int]) -> Bool {
  among.any(other => are_copies_by_words(leaves[at], leaves[other]))
}

// Every way to choose one of the positions, or two.
fn choices_of(positions: [Int], size: Int) -> List<List<Int>> {
  var choices = List<List<Int>>()
  for index, first in positions {
    if size == 1 {
      choices.push([first])
      continue
    }

    for second in positions[index + 1..] { choices.push([first, second]) }
  }

  choices
}

// The start and the end of each run of neighbors.
fn runs_in(choice: [Int]) -> List<(Int, Int)> {
  if choice is [first, second] and second == first + 1 { return [(first, second + 1)] }
  choice.map(at => (at, at + 1))
}

// Whether no catchword would fail without these leaves.
fn can_go(leaves: [Leaf], start: Int, end: Int) -> Bool {
  if end == leaves.size { return break_at_end(leaves[..start]) is none }
  link(leaves, start - 1, end) != :differs
}
