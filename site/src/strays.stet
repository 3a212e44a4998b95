// Finds leaves that are the wrong way round, or in the wrong place.
import ./book { Step }
import ./breaks { Kind, break_at_end, flaw_of }
import ./leaves { Leaf }
import ./repair { Candidate, Repair, link, name_at }
import ./words { Key, Match }

// A catchword that would fit more places than this is too common to be evidence.
const max_places = 8

pub fn find_reversed(leaves: [Leaf]) -> List<Candidate> {
  claim every it in result { it.sets_nothing_aside() }

  seams = loose_seams(leaves)
  var found = List<Candidate>()
  for at, leaf in leaves {
    flaw = flaw_of(leaf)
    if flaw is not some(:back_first | :within_leaf) and not is_loose_at(leaves, at) { continue }
    if leaf.second is none { continue }
    if flaw is none and not joins_more_if_turned(leaves, at) { continue }
    turn = turning(leaves, at)
    if is_worth_turning(leaves, turn, flaw) { found.push(turn) }
    if flaw is not none { found.append(turning_and_moving(leaves, at, seams)) }
  }

  found
}

// Side letters in the wrong order are reason enough, unless the catchwords speak against them.
fn is_worth_turning(leaves: [Leaf], turn: Candidate, flaw: Kind?) -> Bool {
  if flaw is some(:back_first) { return turn.breaks_mended(leaves) >= 0 }
  turn.breaks_mended(leaves) > 0 and turn.links_gained(leaves) > 0
}

// A back's catchword may be its own front's first word by chance. Turning the leaf for that alone
// would hide a gap behind a front that has no catchword.
fn joins_more_if_turned(leaves: [Leaf], at: Int) -> Bool {
  joins_of(leaves, at, leaves[at].turned()) > joins_of(leaves, at, leaves[at])
}

// How many of its two neighbors a leaf would join on to, in the place `at`.
fn joins_of(leaves: [Leaf], at: Int, leaf: Leaf) -> Int {
  links = links_between(leaves, at - 1, leaf, at + 1)
  Int(links[0] == :agrees) + Int(links[2] == :agrees)
}

fn is_loose_at(leaves: [Leaf], at: Int) -> Bool {
  link(leaves, at - 1, at) == :differs or link(leaves, at, at + 1) == :differs
}

// The seams where the text isn't known to run on, which are the only places for a stray leaf.
pub fn loose_seams(leaves: [Leaf]) -> List<Int> {
  List.filled_by(leaves.size + 1, at => at).filter(at => link(leaves, at - 1, at) != :agrees)
}

// The links that a leaf would have between two others, including the one inside it.
fn links_between(leaves: [Leaf], before: Int, leaf: Leaf, after: Int) -> List<Match> {
  [
    leaves.get(before)?.link_to(leaf) else :unchecked,
    if flaw_of(leaf) is none { leaf.inner_link() } else { :differs },
    if leaves.get(after) is some(next) { leaf.link_to(next) } else { :unchecked },
  ]
}

fn turning(leaves: [Leaf], at: Int) -> Candidate {
  Candidate {
    repair: Repair { fault: :reversed, steps: [:turn(leaves[at].name())] },
    seams: [at, at + 1],
    reworked: [at],
    new_links: links_between(leaves, at - 1, leaves[at].turned(), at + 1),
  }
}

// A loose leaf may have been put back both in the wrong place and the wrong way round.
fn turning_and_moving(leaves: [Leaf], at: Int, seams: [Int]) -> List<Candidate> {
  claim every it in result { it.sets_nothing_aside() }

  (name, turned) = (leaves[at].name(), leaves[at].turned())
  var found = List<Candidate>()
  for seam in seams {
    invariant every it in found { it.sets_nothing_aside() }

    links = links_between(leaves, seam - 1, turned, seam)
    if seam == at or seam == at + 1 or links.has(:differs) { continue }
    if links[0] != :agrees and links[2] != :agrees { continue }
    steps: List<Step> = [:turn(name), :move(name, name, name_at(leaves, seam - 1))]
    found.push(Candidate {
      repair: Repair { fault: :misplaced, steps },
      seams: [at, at + 1, seam],
      reworked: [at],
      new_links: links + [link(leaves, at - 1, at + 1)],
    })
  }

  // At the ends of the book there may be just one link to go by. That's enough if no break is left.
  found.filter(it => is_convincing(leaves, it, if it.new_links.has(:differs) { 2 } else { 1 }))
}

// One catchword can fit by chance, so moving a leaf takes the word of several.
fn is_convincing(leaves: [Leaf], candidate: Candidate, links_needed: Int) -> Bool {
  candidate.links_gained(leaves) >= links_needed and candidate.breaks_mended(leaves) > 0
}

// Whole leaves that together fit just one gap, on both sides. `is_joined` if the text also runs
// into them or on from them where they stand.
pub data Filler { gap: Int, leaves: List<Int>, is_joined: Bool, move: Candidate }
  where move.repair.fault == :misplaced

// Finds single leaves, working back from the end of the book. A leaf that's joined to both of its
// neighbors is in its place, unless all the leaves after it are fillers too.
pub fn find_fillers(leaves: [Leaf]) -> List<Filler> {
  claim every it in result { it.move.sets_nothing_aside() }

  gaps = loose_seams(leaves).filter(at => link(leaves, at - 1, at) == :differs).group_by(at => {
    first_words(leaves[at - 1].last_page().catchword, leaves[at].first_page().opening)
  })

  var found = List<Filler>()
  for at, leaf in reverse leaves {
    alike =
      gaps.get(first_words(leaf.first_page().opening, leaf.last_page().catchword)) else continue
    [gap] = alike.filter(it => fits_at(leaves, at, it)) else continue
    joins = joins_of(leaves, at, leaf)
    if joins == 2 and at + 1 + found.size < leaves.size { continue }
    cuts = [gap, at, at + 1].sorted()
    move = moving(leaves, cuts[0], cuts[1], cuts[2])
    found.push(Filler { gap, leaves: [at], is_joined: joins > 0, move })
  }

  found
}

fn fits_at(leaves: [Leaf], at: Int, seam: Int) -> Bool {
  link(leaves, seam - 1, at) == :agrees and link(leaves, at, seam) == :agrees
}

fn first_words(a: Key, b: Key) -> (Text, Text) { (a.first_word(), b.first_word()) }

// Moving a stretch of leaves cuts three seams, and joins the near side of each to the far side of
// the next. So it shows up as a chain of seams, in which each one's catchword fits the next.
pub fn find_misplaced(leaves: [Leaf]) -> List<Candidate> {
  claim every it in result { it.sets_nothing_aside() }

  fits = places_that_fit(leaves)
  var found = List<Candidate>()
  for first, places in fits {
    for second in places {
      if (first - second).abs() > 1 and first < leaves.size {
        exchange = exchanging(leaves, min(first, second), max(first, second))
        if is_convincing(leaves, exchange, 3) { found.push(exchange) }
      }

      for third in fits.get(second) else continue {
        if Int(first < second) + Int(second < third) + Int(third < first) < 2 { continue }
        cuts = [first, second, third].sorted()
        move = moving(leaves, cuts[0], cuts[1], cuts[2])
        if is_convincing(leaves, move, 2) { found.push(move) }
      }
    }
  }

  if rotating(leaves) is some(rotation) { found.push(rotation) }

  // A simpler repair comes first, and if it's declined, it mustn't come back as part of a shuffle.
  explained = Set.of(found.flat_map(it => it.seams))
  broken =
    loose_seams(leaves).filter(at => link(leaves, at - 1, at) == :differs and not explained.has(at))
  for start in broken {
    if unshuffling(leaves, fits, broken, start) is some(shuffle) { found.push(shuffle) }
  }

  found
}

// No one move may mend much, as when two sheets are folded the wrong way together. So this follows
// the catchwords from `start`, from each `broken` seam to the one that it fits, until it has taken
// in all the leaves up to some later seam and joins on there.
fn unshuffling(leaves: [Leaf], fits: Map<Int, List<Int>>, broken: [Int], start: Int) -> Candidate? {
  claim if result is some(shuffle) { shuffle.sets_nothing_aside() }

  var seams: List<Int> = [start], steps = List<Step>(), taken = 0
  loop {
    seam = seams[seams.size - 1]
    [next] = try fits.get(seam) else return none
    if next == start + taken and next == seams.max() { break }
    end = try broken.get((try broken.find(next)) + 1)
    if next < start or seams.has(end) { return none }
    steps.push(:move(leaves[next].name(), leaves[end - 1].name(), leaves[seam - 1].name()))
    seams.push(end)
    taken += end - next
  }

  // The last stretch is in its place once the others have moved.
  _ = steps.pop()
  Candidate {
    repair: Repair { fault: :misplaced, steps },
    seams: seams.sorted(),
    new_links: List.filled(seams.size, Match.agrees),
  }
}

// If the last catchword opens the first leaf, the book really starts at its one broken seam. If
// none is broken, it ends with its one leaf that has no catchword.
fn rotating(leaves: [Leaf]) -> Candidate? {
  seams = loose_seams(leaves).filter(at => 0 < at < leaves.size)
  broken = seams.filter(at => link(leaves, at - 1, at) == :differs)
  after_ends = seams.filter(at => break_at_end(leaves[..at]) is none)
  starts = if broken.is_empty() { after_ends } else { broken }
  if starts.size != 1 or link(leaves, leaves.size - 1, 0) != :agrees { return none }
  moving(leaves, 0, starts[0], leaves.size)
}

// For each loose seam, the other loose seams at which its catchword opens the next leaf.
fn places_that_fit(leaves: [Leaf]) -> Map<Int, List<Int>> {
  seams = loose_seams(leaves)
  by_opening = seams
    .filter(at => at < leaves.size)
    .group_by(at => Text(leaves[at].first_page().opening.first_word()))

  var fits = Map<Int, List<Int>>()
  for seam in seams {
    before = leaves.get(seam - 1) else continue
    same_word = by_opening.get(before.last_page().catchword.first_word()) else continue
    places = same_word.filter(at => before.link_to(leaves[at]) == :agrees)
    if places.size <= max_places { fits[seam] = places }
  }

  fits
}

// The stretches on either side of `middle` change places. It's the shorter that's said to move.
pub fn moving(leaves: [Leaf], start: Int, middle: Int, end: Int) -> Candidate {
  step: Step = if middle - start < end - middle {
    :move(leaves[start].name(), leaves[middle - 1].name(), name_at(leaves, end - 1))
  } else {
    :move(leaves[middle].name(), leaves[end - 1].name(), name_at(leaves, start - 1))
  }

  Candidate {
    repair: Repair { fault: :misplaced, steps: [step] },
    seams: [start, middle, end],
    new_links: [
      link(leaves, start - 1, middle),
      link(leaves, end - 1, start),
      link(leaves, middle - 1, end),
    ],
  }
}

// Two leaves change places, as they do when their sheet is folded the wrong way.
fn exchanging(leaves: [Leaf], early: Int, late: Int) -> Candidate {
  (early_name, late_name) = (leaves[early].name(), leaves[late].name())
  steps: List<Step> = [
    :move(late_name, late_name, name_at(leaves, early - 1)),
    :move(early_name, early_name, name_at(leaves, late - 1)),
  ]

  Candidate {
    repair: Repair { fault: :exchanged, steps },
    seams: [early, early + 1, late, late + 1],
    new_links: [
      link(leaves, early - 1, late),
      link(leaves, late, early + 1),
      link(leaves, late - 1, early),
      link(leaves, early, late + 1),
    ],
  }
}
