// Finds leaves that were scanned after the end of the text, in any order, and together fill a gap.
import ./book { Step }
import ./leaves { Leaf }
import ./precedents { Precedents }
import ./repair { Candidate, Repair, link }
import ./strays { Filler, loose_seams, moving }
import ./words { Match }

// The positions of the leaves that belong in a gap, in the order in which they're read.
data Chain { gap: Int, leaves: List<Int> }

// The positions of the late leaves, by their first words.
type Index = Map<Text, List<Int>>

// A gap that takes just one leaf is left to `find_fillers`.
pub fn find_latecomers(leaves: [Leaf]) -> List<Filler> {
  claim every it in result { it.move.sets_nothing_aside() }

  readings = ends_of_text(leaves).map(at => (at, chains_after(leaves, at)))
  (end, chains) = readings.max_by(it => it.1.sum(chain => chain.leaves.size)) else return []
  chains.filter(chain => chain.leaves.size > 1).filter_map(chain => {
    move = moving_in(leaves, chain, end)
    if move.breaks(leaves).size < move.new_links.count(it => it == :differs) { return none }
    Filler { gap: chain.gap, leaves: chain.leaves, is_joined: false, move }
  })
}

// Whether the join that these leaves would make with either side of their gap was declined.
pub fn is_ruled_out(leaves: [Leaf], filler: Filler, precedents: Precedents) -> Bool {
  (first, last) = (filler.leaves[0], filler.leaves[filler.leaves.size - 1])
  precedents.were_kept_apart(leaves[filler.gap - 1], leaves[first])
    or precedents.were_kept_apart(leaves[last], leaves[filler.gap])
}

// The text ends with the last leaf that has no catchword. If it breaks off instead, that's at the
// last catchword that leads nowhere.
fn ends_of_text(leaves: [Leaf]) -> List<Int> {
  loose = loose_seams(leaves)
  openings = loose.filter_map(at => leaves.get(at)?.first_page().opening)
  uncalled = Set.of(openings.filter(it => not it.is_blank()).map(it => Text(it.first_word())))
  seams = loose.filter(at => at > 0 and not leaves[at - 1].first_page().is_blank())
  colophon = seams.last_where(at => {
    leaves[at - 1].second is not none and leaves[at - 1].last_page().catchword.is_blank()
  })

  loose_end = seams.last_where(at => {
    at > (colophon else 0) and not uncalled.has(leaves[at - 1].last_page().catchword.first_word())
  })

  [colophon, loose_end].filter_map(at => at)
}

fn chains_after(leaves: [Leaf], end: Int) -> List<Chain> {
  index = List
    .filled_by(leaves.size - end, offset => end + offset)
    .group_by(at => Text(leaves[at].first_page().opening.first_word()))

  gaps = loose_seams(leaves).filter(at => at < end and link(leaves, at - 1, at) == :differs)
  var taken = Set<Int>(), chains = List<Chain>()

  // Narrow gaps go first, so that a common word doesn't lead a wide one through their leaves.
  widths = gaps.map(gap => (bridge(leaves, index, taken, gap - 1, gap)?.size else 0, gap))
  for (_, gap) in widths.sorted() {
    chain = Chain { gap, leaves: bridge(leaves, index, taken, gap - 1, gap) else continue }
    for at in chain.leaves { taken.add(at) }

    chains.push(chain)
  }

  for edit chain in chains { take_in_detours(edit chain, edit taken, leaves, index) }

  chains.filter(chain => {
    gaps.count(gap => fits(leaves, chain.leaves, gap)) == 1
      and not chain.leaves.any(at => is_held(leaves, taken, at))
  })
}

// The fewest late leaves, at least one, that lead from the leaf `from` to the leaf `to`.
fn bridge(leaves: [Leaf], index: Index, taken: Set<Int>, from: Int, to: Int) -> List<Int>? {
  var paths = Deque<List<Int>>(), seen = Set<Int>()
  paths.push_back([])
  while paths.pop_front() is some(path) {
    last = path.last() else from
    for next in index.get(leaves[last].last_page().catchword.first_word()) else continue {
      if seen.has(next) or taken.has(next) or link(leaves, last, next) != :agrees { continue }
      if link(leaves, next, to) == :agrees { return path + [next] }
      seen.add(next)
      paths.push_back(path + [next])
    }
  }

  none
}

// If two of a gap's leaves open with the same word, the shortest way across leaves one of them out.
fn take_in_detours(edit chain: Chain, edit taken: Set<Int>, leaves: [Leaf], index: Index) {
  var order: List<Int> = [chain.gap - 1]
  for next in chain.leaves + [chain.gap] {
    while bridge(leaves, index, taken, order[order.size - 1], next) is some(detour) {
      for at in detour { taken.add(at) }

      order.extend(detour)
    }

    order.push(next)
  }

  chain.leaves = order[1..order.size - 1].list()
}

fn fits(leaves: [Leaf], chain: [Int], gap: Int) -> Bool {
  link(leaves, gap - 1, chain[0]) == :agrees and link(leaves, chain[chain.size - 1], gap) == :agrees
}

// A leaf that's joined to a neighbor that has no gap to go to is taken to be in its place.
fn is_held(leaves: [Leaf], taken: Set<Int>, at: Int) -> Bool {
  (link(leaves, at - 1, at) == :agrees and not taken.has(at - 1))
    or (link(leaves, at, at + 1) == :agrees and not taken.has(at + 1))
}

// Leaves that were scanned in order move together.
fn moving_in(leaves: [Leaf], chain: Chain, end_of_text: Int) -> Candidate {
  claim result.sets_nothing_aside()

  // One run straight after the text may rather mean that the last leaves were scanned too soon.
  if chain.leaves == List.filled_by(chain.leaves.size, offset => end_of_text + offset) {
    return moving(leaves, chain.gap, end_of_text, end_of_text + chain.leaves.size)
  }

  var steps = List<Step>(), seams = Set.of([chain.gap])
  var first = chain.leaves[0], after = chain.gap - 1
  for index, last in chain.leaves {
    next = chain.leaves.get(index + 1)
    if next == last + 1 { continue }
    steps.push(:move(leaves[first].name(), leaves[last].name(), leaves[after].name()))
    seams.add(first)
    seams.add(last + 1)
    (first, after) = (next else break, last)
  }

  Candidate {
    repair: Repair { fault: :misplaced, steps },
    seams: seams.keys().sorted(),
    new_links: List.filled(steps.size + 1, Match.agrees) + links_left(leaves, chain.leaves),
  }
}

// The links that the other leaves make by closing up.
fn links_left(leaves: [Leaf], moved: [Int]) -> List<Match> {
  moved.filter(at => not moved.has(at - 1)).map(at => {
    var next = at
    while moved.has(next) { next += 1 }

    link(leaves, at - 1, next)
  })
}
