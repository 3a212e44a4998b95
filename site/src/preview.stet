// The book as it would be with the proposed repairs. That's what the diagrams show, since a
// repeated or misplaced leaf would spoil a gathering's count.
import ./absences { draw_jumps }
import ./assessment { Assessment, assess }
import ./book { Book, no_scan_is_added, stays_or_is_set_aside }
import ./breaks { Break, touches }
import ./gaps { is_drawn, is_in }
import ./gatherings { Gathering, drawn_in, has_shortfall }
import ./jumps { Jump, find_jumps, own_breaks, own_breaks_are_in_the_book }
import ./layout { breaks_at_marks, gather }
import ./leaves { Leaf, names_are_scans, names_in, scans_are_named }
import ./proposals { Proposal, answers_for_spares, is_sound }
import ./repair { Repair }
import ./repairing { repaired }

part proofs/preview

// `shortfalls` are the breaks that only the gatherings' counts show, and `at_jumps` are those that
// only the folio numbers would still show.
pub data Preview {
  proposals: List<Proposal>,
  proposed: Book,
  gatherings: List<Gathering>,
  shortfalls: List<Break>,
  at_jumps: List<Break>,
}

pub fn preview_of(assessed: Assessment, take proposals: List<Proposal>) -> Preview {
  proved require every proposal in proposals { is_sound(assessed.book, proposal) }
  claim result.proposals == proposals and result.is_of(assessed.book)

  // A scan only lacks a slot if a repair is proposed, and its leaf could be spared.
  claim every leaf in assessed.book.reading {
    every name: Text {
      if leaf.has_scan(name) and not drawn_in(result.gatherings).has(name) {
        is_spare(assessed.book, leaf) and not proposals.is_empty()
      }
    }
  }

  proposed = as_proposed(assessed.book, proposals)
  jumps = find_jumps(proposed.reading)
  (gatherings, shortfalls) = draw(assess(proposed, assessed.judgments, jumps), jumps)

  // A jump's break is between two scans of that order, so both are drawn. And a sound proposal only
  // sets aside what can be spared.
  proof own_breaks_are_in_the_book(proposed.reading, jumps)
  proof proposed_aside_is_spare(assessed.book, proposals)
  Preview { proposals, proposed, gatherings, shortfalls, at_jumps: own_breaks(jumps) }
}

// It draws this book's scans, apart from some that the proposals set aside.
pub spec fn Preview.is_of(self, book: Book) -> Bool {
  shows_as_proposed(drawn_in(@gatherings), book, @proposals)
    and (not @proposals.is_empty() or @at_jumps == own_breaks(find_jumps(book.reading)))
    and (every found in @shortfalls {
      found.kind is :short_gathering | :within_leaf and is_drawn(@gatherings, found)
    })
    and (every found in @at_jumps {
      found.kind is :jump | :within_leaf and is_drawn(@gatherings, found)
    })
}

pub spec fn shows_as_proposed(names: [Text], book: Book, proposals: [Proposal]) -> Bool {
  (every name: Text {
    names.count_of(name) <= Int(names_in(book.reading).has(name))
  })
    and (every leaf in book.reading {
      every name: Text {
        if leaf.has_scan(name) and not is_proposed_aside(proposals, leaf) { names.has(name) }
      }
    })
}

pub spec fn is_proposed_aside(proposals: [Proposal], leaf: Leaf) -> Bool {
  any proposal in proposals { proposal.repair.steps.has(:set_aside(leaf.name())) }
}

// The leaf could be set aside without any words being lost.
pub spec fn is_spare(book: Book, leaf: Leaf) -> Bool {
  opaque

  any repair: Repair {
    repair.steps.has(:set_aside(leaf.name())) and repaired(book, repair) is not none
  }
}

fn as_proposed(book: Book, proposals: [Proposal]) -> Book {
  claim shows_as_proposed(names_in(result.reading), book, proposals)
  claim if proposals.is_empty() { result == book }

  var proposed = book
  for proposal in proposals {
    // Only the leaves that a proposal names have been set aside.
    invariant every at in book.set_aside.size..proposed.set_aside.size {
      is_proposed_aside(proposals, proposed.set_aside[at])
    }

    proposed = proposed.after(proposal.repair.steps) else continue
  }

  proof only_spares_go(book, proposed, proposals)
  proposed
}

// Returns the gatherings, and the breaks that only their counts show.
fn draw(assessed: Assessment, jumps: [Jump]) -> (List<Gathering>, List<Break>) {
  proved require every gap in assessed.gaps { gap.kind != :short_gathering }
  claim every found in result.1 { found.kind is :short_gathering | :within_leaf }
  claim every found in result.1 { is_drawn(result.0, found) }
  claim drawn_in(result.0) == names_in(assessed.book.reading)

  leaves = assessed.book.reading
  open_jumps = jumps.map(jump => Jump { ..jump, gaps: assessed.without_dismissed(jump.gaps) })
  var gatherings = gather(assessed)
  draw_jumps(edit gatherings, leaves, open_jumps, assessed.gaps)

  // A shortfall can show that an opening was skipped, and that gap changes the layout.
  at_marks = breaks_at_marks(assessed, shortfalls_of(gatherings))
  more_gaps = assessed.without_dismissed(at_marks)
  if not more_gaps.is_empty() {
    gatherings = gather(Assessment { ..assessed, gaps: Set.of(assessed.gaps.keys() + more_gaps) })
    draw_jumps(edit gatherings, leaves, open_jumps, assessed.gaps)
  }

  // The breaks at marks are on the book's leaves, and the others are between scans that are drawn.
  prove every at in 0..leaves.size {
    every name: Text {
      if leaves[at].has_scan(name) { names_in(leaves).has(name) }
    }
  } by {
    scans_are_named(leaves, at)
  }

  shortfalls = at_marks + shortfalls_of(gatherings)
  (gatherings, shortfalls)
}

fn shortfalls_of(gatherings: [Gathering]) -> List<Break> {
  claim every found in result { found.kind == :short_gathering }
  claim every found in result {
    any gathering in gatherings { gathering.slots.has(:missing(found)) }
  }

  gatherings.filter_map(gathering => {
    for slot in gathering.slots {
      if slot is :missing(gap) and gap.kind == :short_gathering { return some(gap) }
    }

    none
  })
}

// A break's scan can only lack a slot if a proposal sets it aside, and then that takes in the
// break.
pub proof fn drawn_unless_proposed(book: Book, proposals: [Proposal], gatherings: [Gathering]) {
  require shows_as_proposed(drawn_in(gatherings), book, proposals)
  require every proposal in proposals { answers_for_spares(book.reading, proposal) }
  claim every found: Break {
    every scan: Text {
      if touches(found, book.reading, scan) {
        drawn_in(gatherings).has(scan) or proposals.any(it => it.breaks.has(found))
      }
    }
  }
}

pub proof fn drawn_breaks_are_in_the_book(
  book: Book,
  proposals: [Proposal],
  gatherings: [Gathering],
) {
  require shows_as_proposed(drawn_in(gatherings), book, proposals)
  claim every found: Break {
    if is_drawn(gatherings, found)
        and found.kind is :short_gathering | :long_gathering | :within_leaf | :jump {
      is_in(book.reading, found)
    }
  } by {
    names_are_scans(book.reading, found.from)
    names_are_scans(book.reading, found.to)
  }
}
