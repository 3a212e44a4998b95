// What the page says about each case and each judgment.
import ./book { Step }
import ./breaks { Break, Kind }
import ./gaps { Reason, Verdict }
import ./leaves { Leaf, find_leaf_named }
import ./manuscript { Ruling }
import ./queue { Case }
import ./repair { Fault, Repair }

// The color of a case. It says what would have to be done about it.
pub type Tone = rescan | rearrange | loss | calm

pub table tone_of_verdict(verdict: Verdict) -> Tone {
  :skipped  => :rescan
  :lost     => :loss
  :no_fault => :calm
}

pub fn tone_of(case: Case) -> Tone {
  if case.advice is :judge(reason) { tone_of_verdict(reason.verdict) } else { :rearrange }
}

pub fn tone_of_ruling(ruling: Ruling) -> Tone {
  match ruling {
    :settled(finding) => tone_of_verdict(finding.verdict)
    :declined(_) => :calm
    :accepted(_) | :by_hand(_) => :rearrange
  }
}

pub table verdict_label(verdict: Verdict) -> Str {
  :skipped  => "Skipped: rescan"
  :lost     => "Old loss"
  :no_fault => "Nothing missing"
}

pub table accept_label(fault: Fault) -> Str {
  :repeated  => "Set the repeat aside"
  :reversed  => "Turn it over"
  :misplaced => "Move it"
  :exchanged => "Exchange them"
  :backwards => "Turn them over"
}

table fault_label(fault: Fault) -> Str {
  :repeated  => "Repeated leaf"
  :reversed  => "Reversed leaf"
  :misplaced => "Misplaced leaf"
  :exchanged => "Exchanged leaves"
  :backwards => "Scanned backwards"
}

table reason_label(reason: Reason) -> Str {
  :partner_present or :numbers_jump => "Skipped leaf"
  :start_skipped                    => "Skipped leaf"
  :opening_skipped or :jump_in_leaf => "Skipped opening"
  :side_skipped or :back_skipped    => "Skipped side"
  :uncounted or :unclear            => "Skipped or lost"
  :text_goes_on                     => "Missing ending"
  :may_end_early                    => "Short last gathering"
  :numbers_run_on                   => "Lost leaf"
  :whole_sheet                      => "Lost sheet"
  :whole_gathering                  => "Lost gathering"
  :spelling                         => "Spelling"
  :no_room                          => "Faulty catchword"
  :passed_over                      => "Number passed over"
  :text_runs_on                     => "Blank side"
  :left_as_scanned                  => "Odd sides"
  :extra_leaves                     => "Too many leaves"
}

pub fn label_of(case: Case) -> Str {
  match case.advice {
    :repair(proposal) => fault_label(proposal.repair.fault)
    :judge(reason) => reason_label(reason)
  }
}

table fault_question(fault: Fault) -> Str {
  :repeated  => "Was this scanned twice?"
  :reversed  => "Is this leaf the wrong way round?"
  :misplaced => "Is this out of place?"
  :exchanged => "Have two leaves changed places?"
  :backwards => "Were these scanned from the wrong end?"
}

table break_question(kind: Kind) -> Str {
  :between_leaves or :short_gathering => "Is a leaf missing?"
  :jump                               => "Was a numbered leaf skipped?"
  :past_the_end                       => "Does the text go on?"
  :within_leaf                        => "Were two leaves turned at once?"
  :no_front or :no_back               => "Is a side missing?"
  :back_first                         => "Why does side b come first?"
  :seen_twice                         => "Why do these words come twice?"
  :out_of_order                       => "Is this out of place?"
  :long_gathering                     => "Was a leaf added, or scanned twice?"
}

pub fn question_of(case: Case) -> Str {
  match case.advice {
    :repair(proposal) => fault_question(proposal.repair.fault)
    :judge(:back_skipped) => break_question(:no_back)
    :judge(_) => break_question(case.first.kind)
  }
}

pub fn place_of(gap: Break) -> Text {
  claim result.contains(gap.from)
  claim result.contains(gap.to) or gap.kind is :past_the_end | :no_front | :no_back

  match gap.kind {
    :between_leaves | :within_leaf | :jump => "between {gap.from} and {gap.to}"
    :past_the_end => "after {gap.from}"
    :no_front => "the front of {gap.from}"
    :no_back => "the back of {gap.from}"
    :back_first | :seen_twice | :out_of_order => "at {gap.from} and {gap.to}"
    :short_gathering | :long_gathering => "in the gathering from {gap.from} to {gap.to}"
  }
}

// Names the scans of the leaves from `first` to `last`, as in "011–012".
fn span(leaves: [Leaf], first: Str, last: Str) -> Text {
  leaf = leaves[find_leaf_named(leaves, last) else return first]
  end = leaf.second?.scan.name else last
  if end == first { first } else { "{first}–{end}" }
}

// Says what a step does. `leaves` are those of the book as it was scanned.
pub fn describe_step(leaves: [Leaf], step: Step) -> Text {
  match step {
    :turn(leaf) => "turn {span(leaves, leaf, leaf)} over"
    :set_aside(leaf) => "set {span(leaves, leaf, leaf)} aside"
    :move(first, last, some(after)) =>
      "put {span(leaves, first, last)} after {span(leaves, after, after)}"
    :move(first, last, none) => "put {span(leaves, first, last)} first"
  }
}

// Names each run of the scans that a repair sets aside, as in "003–006" and "011–012".
pub fn spans_set_aside(leaves: [Leaf], repair: Repair) -> List<Text> {
  is_spare = leaves.map(leaf => repair.steps.has(:set_aside(leaf.name())))
  var spans = List<Text>(), first = 0
  for at, leaf in leaves {
    if not is_spare[at] {
      first = at + 1
    } else if is_spare.get(at + 1) != true {
      spans.push(span(leaves, leaves[first].name(), leaf.name()))
    }
  }

  spans
}

pub fn describe_repair(leaves: [Leaf], repair: Repair) -> Text {
  if repair.steps is [:set_aside(first), .., :set_aside(last)] {
    return "set {span(leaves, first, last)} aside"
  }

  if repair.fault == :backwards and repair.steps is [:turn(first), .., :move(_, _, some(last))] {
    return "turn {span(leaves, first, last)} over, last leaf first"
  }

  repair.steps.map(step => describe_step(leaves, step)).join(", and ")
}

pub fn subject_of(leaves: [Leaf], case: Case) -> Text {
  match case.advice {
    :repair(proposal) => describe_repair(leaves, proposal.repair)
    :judge(_) => place_of(case.first)
  }
}

// Returns a heading for a ruling, and what it was about.
pub fn describe_ruling(leaves: [Leaf], ruling: Ruling) -> (Text, Text) {
  match ruling {
    :accepted(repair) => (fault_label(repair.fault), describe_repair(leaves, repair))
    :declined(repair) => ("Declined", describe_repair(leaves, repair))
    :by_hand(step) => ("By hand", describe_step(leaves, step))
    :settled(finding) => (verdict_label(finding.verdict), place_of(finding.gap))
  }
}
