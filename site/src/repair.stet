// A repair, and how to weigh one without carrying it out.
import json { Json }
import ./book { Step }
import ./breaks { Break, break_at_seam, break_in_leaf }
import ./leaves { Leaf }
import ./words { Match }

// Two leaves are exchanged if each is in the other's place. Several are `backwards` if they were
// scanned from the wrong end.
pub type Fault = repeated | reversed | misplaced | exchanged | backwards

pub data Repair { fault: Fault, steps: List<Step> }
pub Repair is Json

pub fn Repair.renamed(self, from: Str, to: Str) -> Repair {
  Repair { ..self, steps: @steps.map(step => step.renamed(from, to)) }
}

// A repair that might be proposed. It undoes the links at some `seams` and inside the `reworked`
// leaves, which are those that it turns or sets aside, and it makes `new_links` in their place. If
// folio numbers call for it, they're those of the `numbered` leaves: the one that's out of order,
// or the copies that stay.
pub data Candidate {
  repair: Repair,
  seams: List<Int>,
  reworked: List<Int> = [],
  new_links: List<Match>,
  numbered: List<Int> = [],
}

// The link that two leaves would have if one followed the other. Past either end of the book,
// there's nothing to check.
pub fn link(leaves: [Leaf], from: Int, to: Int) -> Match {
  if from < 0 or to >= leaves.size { :unchecked } else { leaves[from].link_to(leaves[to]) }
}

pub fn name_at(leaves: [Leaf], at: Int) -> Text? { (try leaves.get(at)).name() }

pub spec fn Candidate.sets_nothing_aside(self) -> Bool {
  every step in @repair.steps { step is not :set_aside(_) }
}

// It undoes the links in and around each leaf that it sets aside.
pub spec fn Candidate.undoes_spares(self, leaves: [Leaf]) -> Bool {
  every step in @repair.steps {
    if step is :set_aside(name) {
      any at in 0..leaves.size {
        leaves[at].name() == name and @reworked.has(at) and @seams.has(at) and @seams.has(at + 1)
      }
    }
  }
}

// The breaks that this would undo, in reading order.
pub fn Candidate.breaks(self, leaves: [Leaf]) -> List<Break> {
  claim every at in @seams {
    if break_at_seam(leaves, at) is some(before) { result.has(before) }
  }

  claim every at in 0..leaves.size {
    if @seams.has(at) and @reworked.has(at) and break_in_leaf(leaves, at) is some(inside) {
      result.has(inside)
    }
  }

  var found = List<Break>()
  seams = @seams.sorted()
  for index, at in seams {
    invariant every done in seams[..index] {
      if 0 <= done < leaves.size
          and @reworked.has(done)
          and break_in_leaf(leaves, done) is some(inside) {
        found.has(inside)
      }
    }

    if break_at_seam(leaves, at) is some(before) { found.push(before) }
    if @reworked.has(at) and break_in_leaf(leaves, at) is some(inside) { found.push(inside) }
  }

  found
}

// How many fewer breaks there would be. One past the end doesn't count, before or after, since the
// scans may stop early whichever leaf is last.
pub fn Candidate.breaks_mended(self, leaves: [Leaf]) -> Int {
  @breaks(leaves).count(it => it.kind != :past_the_end) - @new_links.count(it => it == :differs)
}

// How many more catchwords would agree.
pub fn Candidate.links_gained(self, leaves: [Leaf]) -> Int {
  @new_links.count(it => it == :agrees)
    - @seams.count(at => link(leaves, at - 1, at) == :agrees)
    - @reworked.count(at => leaves[at].inner_link() == :agrees)
}
