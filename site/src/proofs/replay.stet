part of replay

proof fn judgment_keeps_words(before: Book, after: Book, applied: [Judgment], judgment: Judgment) {
  require has_words_of_repeats(before, applied)
  require after.paired == before.paired and before.set_aside.is_prefix_of(after.set_aside)
  require after == before
    or keeps_words(before, after)
    or every leaf in after.set_aside[before.set_aside.size..] {
      judgment.ruling == :by_hand(:set_aside(leaf.name()))
    }

  claim has_words_of_repeats(after, applied + [judgment])

  prove every page: Page {
    if have_words(before.reading, page) {
      have_words(after.reading, page) or have_words(after.set_aside[before.set_aside.size..], page)
    }
  } by {
    words_stay_or_are_set_aside(before, after, page)
  }
}

proof fn filtering_keeps_positions(
  chosen: [Judgment],
  positions: [Size],
  all: [Judgment],
  breaks: [Break],
) {
  require are_at(chosen, positions, all)

  spec kept = positions.filter(at => is_about(all[at], breaks))
  claim are_at(chosen.filter(it => is_about(it, breaks)), kept, all)
  claim every at in kept { at <= positions[positions.size - 1] }

  if chosen.size > 0 {
    filtering_keeps_positions(chosen[..chosen.size - 1], positions[..chosen.size - 1], all, breaks)
  }
}
