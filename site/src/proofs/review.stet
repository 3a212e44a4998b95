part of review

proof fn judgment_keeps_words(before: Book, after: Book, applied: [Judgment], judgment: Judgment) {
  require has_words_of_repeats(before, applied)
  require after.paired == before.paired and before.set_aside.is_prefix_of(after.set_aside)
  require after == before
    or keeps_words(before, after)
    or every leaf in after.set_aside[before.set_aside.size..] {
      judgment.ruling == :by_hand(:set_aside(leaf.name()))
    }

  claim has_words_of_repeats(after, applied + [judgment])

  prove every page: Page {
    if have_words(before.reading, page) {
      have_words(after.reading, page) or have_words(after.set_aside[before.set_aside.size..], page)
    }
  } by {
    words_stay_or_are_set_aside(before, after, page)
  }
}

proof fn only_spares_go(book: Book, proposed: Book, proposals: [Proposal]) {
  require proposed.paired == book.paired and book.set_aside.is_prefix_of(proposed.set_aside)
  require every at in book.set_aside.size..proposed.set_aside.size {
    is_proposed_aside(proposals, proposed.set_aside[at])
  }

  claim shows_as_proposed(names_in(proposed.reading), book, proposals)

  names = names_in(proposed.reading)
  prove every name: Text {
    names.count_of(name) <= Int(names_in(book.reading).has(name))
  } by {
    no_scan_is_added(book, proposed, name)
  }

  prove every at in 0..proposed.reading.size {
    every name: Text {
      if proposed.reading[at].has_scan(name) { names.has(name) }
    }
  } by {
    scans_are_named(proposed.reading, at)
  }

  prove every leaf in book.reading {
    every name: Text {
      if leaf.has_scan(name) and not is_proposed_aside(proposals, leaf) { names.has(name) }
    }
  } by {
    stays_or_is_set_aside(book, proposed, leaf)
  }
}

// A break's scan can only lack a slot if a proposal sets it aside, and then that takes in the
// break.
proof fn drawn_unless_proposed(book: Book, proposals: [Proposal], gatherings: [Gathering]) {
  require shows_as_proposed(drawn_in(gatherings), book, proposals)
  require every proposal in proposals { answers_for_spares(book.reading, proposal) }
  claim every found: Break {
    every scan: Text {
      if touches(found, book.reading, scan) {
        drawn_in(gatherings).has(scan) or proposals.any(it => it.breaks.has(found))
      }
    }
  }
}

proof fn drawn_breaks_are_in_the_book(book: Book, proposals: [Proposal], gatherings: [Gathering]) {
  require shows_as_proposed(drawn_in(gatherings), book, proposals)
  claim every found: Break {
    if is_drawn(gatherings, found)
        and found.kind is :short_gathering | :long_gathering | :within_leaf | :jump {
      is_in(book.reading, found)
    }
  } by {
    names_are_scans(book.reading, found.from)
    names_are_scans(book.reading, found.to)
  }
}

proof fn proposed_aside_is_spare(book: Book, proposals: [Proposal]) {
  require every proposal in proposals { is_sound(book, proposal) }
  claim every leaf in book.reading {
    if is_proposed_aside(proposals, leaf) { is_spare(book, leaf) }
  }
}

proof fn filtering_keeps_positions(
  chosen: [Judgment],
  positions: [Size],
  all: [Judgment],
  breaks: [Break],
) {
  require are_at(chosen, positions, all)

  spec kept = positions.filter(at => is_about(all[at], breaks))
  claim are_at(chosen.filter(it => is_about(it, breaks)), kept, all)
  claim every at in kept { at <= positions[positions.size - 1] }

  if chosen.size > 0 {
    filtering_keeps_positions(chosen[..chosen.size - 1], positions[..chosen.size - 1], all, breaks)
  }
}

proof fn jumps_are_judged(leaves: [Leaf], judgments: [Judgment]) {
  require every found in find_breaks(leaves) {
    found.kind == :seen_twice or verdict_on(judgments, found) is not none
  }

  require every found in own_breaks(find_jumps(leaves)) { verdict_on(judgments, found) is not none }
  claim are_jumps_judged(leaves, judgments)

  prove every first in 0..leaves.size {
    every last in 0..leaves.size {
      if is_jump(leaves, first, last) {
        any found: Break {
          is_between(found, leaves, first, last) and verdict_on(judgments, found) is not none
        }
      }
    }
  } by {
    every_jump_has_a_break(
      leaves,
      find_breaks(leaves),
      find_jumps(leaves),
      own_breaks(find_jumps(leaves)),
      first,
      last,
    )
  }
}
