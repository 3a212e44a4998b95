// Says why the page proposes what it does.
import ./breaks { Break, break_in_leaf }
import ./focus { twins }
import ./gaps { Reason }
import ./gatherings { Gathering, gathering_of }
import ./keep_instead { keeping_other_copies }
import ./leaves { Leaf, locate_leaf, page_named }
import ./missing_backs { leaf_with_next_back }
import ./numbering { folios_around, folios_before }
import ./proposals { Proposal }
import ./queue { Case }
import ./repair { Repair }
import ./review { Review }
import ./wording { describe_repair, place_of, spans_set_aside }

pub fn explain(review: Review, case: Case) -> Text {
  match case.advice {
    :repair(proposal) => explain_repair(review, proposal)
    :judge(reason) => "{symptom(review, case.first, reason)} {weighing(review, case.first, reason)}"
  }
}

fn explain_repair(review: Review, proposal: Proposal) -> Text {
  repair = proposal.repair
  evidence = match repair.fault {
    :repeated if proposal.ground == :numbers and has_several_numbers(review.book.reading, repair) => "The same words are on {listing(twins(review.book.reading, repair))}, with the same folio numbers."
    :repeated if proposal.ground == :numbers => "The same words are on {listing(twins(review.book.reading, repair))}, and the two leaves have "
      + "the same folio number, {folio_reworked(review.book.reading, repair)}."
    :repeated => "The same words are on {listing(twins(review.book.reading, repair))}."
    :reversed => "The back of this leaf seems to have been scanned before its front."
    :misplaced if proposal.ground == :numbers => "This leaf's folio number, {folio_reworked(review.book.reading, repair)}, is out of order, and "
      + "the catchwords fit no worse where that number belongs."
    :misplaced => "The catchwords fail where this stands, and call for it somewhere else."
    :exchanged => "Each leaf fits the other's place, as when a sheet is folded the wrong way."
    :backwards => "The catchwords agree if these leaves are read from their far end."
  }

  steps = describe_repair(review.book.paired, repair)
  text = "{evidence} The proposal is to {steps}, and the diagram shows the result."
  other = keeping_other_copies(review.book, repair) else return text
  spans = spans_set_aside(review.book.paired, other).join(" and ")
  "{text} Keeping this copy instead would set {spans} aside."
}

fn has_several_numbers(leaves: [Leaf], repair: Repair) -> Bool {
  spares = leaves.filter(leaf => repair.steps.has(:set_aside(leaf.name())))
  spares.any(leaf => leaf.number() != spares[0].number())
}

fn folio_reworked(leaves: [Leaf], repair: Repair) -> Text {
  [name, ..] = repair.steps[0].scans() else panic("a step names its leaf")
  leaves[locate_leaf(leaves, name)].folio()?.typed else panic("that leaf is numbered")
}

fn symptom(review: Review, gap: Break, reason: Reason) -> Text {
  leaves = review.book.reading
  match gap.kind {
    :between_leaves => "The catchword on {gap.from} doesn't open {gap.to}."
    :past_the_end => "{gap.from} ends with a catchword, and no scan follows it."
    :jump if reason == :passed_over => "{numbers_at(review, gap, "jump")}."
    :jump => "No catchword can check that {gap.to} follows {gap.from}."
    :within_leaf if is_unchecked(leaves, gap) => if reason == :jump_in_leaf {
      "No catchword can check that {gap.to} is the back of {gap.from}."
    } else {
      "A gathering starts at {gap.to}, which should be the back of {gap.from}."
    }
    :within_leaf =>
      "The catchword on {gap.from} doesn't open {gap.to}, which should be its own back."
    :no_front | :no_back => "The list has no scan of {place_of(gap)}."
    :back_first => "{gap.from} is listed as side b, and comes before {gap.to}, which is side a."
    :seen_twice => seen_elsewhere(gap)
    :out_of_order => "The folio number {place_of(gap)} is out of order."
    :short_gathering => "There are too few leaves {place_of(gap)}, and no catchword shows where."
    :long_gathering => describe_surplus(leaves, gathering_of(review.gatherings, gap.from))
  }
}

fn is_unchecked(leaves: [Leaf], gap: Break) -> Bool {
  page_named(leaves, gap.from).link_to(page_named(leaves, gap.to)) == :unchecked
}

fn describe_surplus(leaves: [Leaf], gathering: Gathering) -> Text {
  sheets = Int(gathering.sheets)
  var text = "Gathering {gathering.number} has {gathering.slots.size} leaves, and "
    + "{sheets.with_noun("sheet", "sheets")} can hold {2 * sheets}."

  for at, leaf in leaves {
    if gathering.holds(leaf.name())
        and break_in_leaf(leaves, at) is some(found)
        and found.kind == :seen_twice {
      text.add(" {seen_elsewhere(found)}")
    }
  }

  text
}

fn seen_elsewhere(found: Break) -> Text {
  "The words on {found.from} and {found.to} are on other scans too."
}

fn weighing(review: Review, gap: Break, reason: Reason) -> Text {
  gatherings = review.gatherings
  match reason {
    :numbers_jump =>
      "{numbers_at(review, gap, "jump")}, so a leaf that was there to be numbered has no scan."
    :jump_in_leaf =>
      "{numbers_at(review, gap, "jump")}, so two leaves probably stuck together, and the pages "
        + "between them weren't scanned."
    :passed_over => "But catchwords carry the text through every page there, so a number was probably passed over."
    :numbers_run_on =>
      "{numbers_at(review, gap, "run on")}, so no leaf was skipped. What's absent had gone before "
        + "the book was numbered."
    :start_skipped => "Its first leaf has a folio number above 1, so what came "
      + "{folios_before(review.book.reading, gap)} may have been skipped. Look in the book."
    :partner_present => "{absent_leaves(gatherings, gap)} The other half was scanned, so a slip is "
      + "likelier than a loss, unless the book shows a stub."
    :whole_sheet =>
      "{absent_leaves(gatherings, gap)} Both halves of a sheet are gone. Loose sheets fall out "
        + "whole, and a scanner would hardly skip just those two leaves."
    :whole_gathering =>
      "The gatherings on both sides are complete, so a whole one may have dropped out between them."
    :opening_skipped =>
      "A lost leaf takes both sides with it, so this can't be an old loss. Two leaves probably "
        + "stuck together, and the pages between them weren't scanned."
    :side_skipped => "Its other side was scanned, so the leaf is still in the book."
    :back_skipped => describe_skipped_back(review.book.reading, gap)
    :uncounted =>
      "The size of this gathering isn't known, so its sheets can't tell a slip from a loss. Look "
        + "in the book, or mark where the gatherings start under Scans."
    :unclear =>
      "The count of leaves doesn't settle whether it's a slip or a loss. Look in the book."
    :text_goes_on =>
      "Gathering {gathering_of(gatherings, gap.from).number} has no room for more leaves, so the "
        + "next may not have been scanned, unless the text goes on in another volume."
    :may_end_early =>
      "The book may just end early, but pages could have been skipped where there's no catchword "
        + "to check. Look in the book."
    :spelling => "But they differ only in dots, hamza or spacing, so it's probably the same word."
    :no_room =>
      "But gathering {gathering_of(gatherings, gap.from).number} has all of its leaves, so the "
        + "scribe or the typist probably got a word wrong."
    :text_runs_on =>
      "But the text runs on without it, so it may be blank, or a side may have been mistyped."
    :extra_leaves => "A leaf may have been added, or scanned twice."
    :left_as_scanned => "No other order is proposed, so check how the scans were typed."
  }
}

fn describe_skipped_back(leaves: [Leaf], gap: Break) -> Text {
  at = leaf_with_next_back(leaves, gap) else panic("that's why it's proposed")
  (back, next_back) = (leaves[at].last_page().scan.name, leaves[at + 1].last_page().scan.name)
  "{back} and {next_back} are typed alike, so they're probably the same page, and the back of "
    + "{leaves[at].first_page().scan.name} wasn't scanned."
}

fn numbers_at(review: Review, gap: Break, course: Str) -> Text {
  "The folio numbers {course} {folios_around(review.book.reading, gap)}".trim()
}

fn absent_leaves(gatherings: [Gathering], gap: Break) -> Text {
  gatherings.filter_map(gathering => absent_from(gathering, gap)).join(" ")
}

fn absent_from(gathering: Gathering, gap: Break) -> Text? {
  slots = gathering.slots_missing_at(gap)
  if slots.is_empty() { return none }
  lacking = "Gathering {gathering.number} lacks {numbered(slots)}"
  partners = slots.filter_map(slot => gathering.partner(slot)).filter(slot => not slots.has(slot))
  if partners.is_empty() { return "{lacking}." }
  "{lacking}, which would be joined to {numbered(partners.sorted())}."
}

pub fn numbered(slots: [Int]) -> Text {
  "{if slots.size == 1 { "leaf" } else { "leaves" }} {listing(slots.map(slot => "{slot + 1}"))}"
}

fn listing(items: [Text]) -> Text {
  [first, .., last] = items else return items.join("")
  if items.size > 6 { return "{first} to {last}" }
  "{items[..items.size - 1].join(", ")} and {last}"
}
