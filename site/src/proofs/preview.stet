part of preview

proof fn only_spares_go(book: Book, proposed: Book, proposals: [Proposal]) {
  require proposed.paired == book.paired and book.set_aside.is_prefix_of(proposed.set_aside)
  require every at in book.set_aside.size..proposed.set_aside.size {
    is_proposed_aside(proposals, proposed.set_aside[at])
  }

  claim shows_as_proposed(names_in(proposed.reading), book, proposals)

  names = names_in(proposed.reading)
  prove every name: Text {
    names.count_of(name) <= Int(names_in(book.reading).has(name))
  } by {
    no_scan_is_added(book, proposed, name)
  }

  prove every at in 0..proposed.reading.size {
    every name: Text {
      if proposed.reading[at].has_scan(name) { names.has(name) }
    }
  } by {
    scans_are_named(proposed.reading, at)
  }

  prove every leaf in book.reading {
    every name: Text {
      if leaf.has_scan(name) and not is_proposed_aside(proposals, leaf) { names.has(name) }
    }
  } by {
    stays_or_is_set_aside(book, proposed, leaf)
  }
}

proof fn proposed_aside_is_spare(book: Book, proposals: [Proposal]) {
  require every proposal in proposals { is_sound(book, proposal) }
  claim every leaf in book.reading {
    if is_proposed_aside(proposals, leaf) { is_spare(book, leaf) }
  }
}
