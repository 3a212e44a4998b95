// Which leaves the diagrams color, and for which case.
import ./breaks { Break }
import ./focus { scans_in_question }
import ./gatherings { Slot }
import ./manuscript { finding_of }
import ./review { Review }
import ./wording { Tone, tone_of, tone_of_verdict }

// `case` is a position in the queue. There's none for a gap that has been judged.
pub data Highlight { tone: Tone, case: Int? }

pub type Highlights { on_scans: Map<Text, List<Highlight>>, on_gaps: Map<Break, Highlight> }

pub fn highlights_of(review: Review) -> Highlights {
  var highlights = Highlights { on_scans: Map(), on_gaps: Map() }
  for finding in review.in_force.filter_map(judgment => finding_of(judgment)) {
    highlight = Highlight { tone: tone_of_verdict(finding.verdict), case: none }
    highlights.on_gaps[finding.gap] = highlight
    if finding.verdict == :skipped and finding.gap.kind.extent() == :leaf {
      highlights.add([finding.gap.from, finding.gap.to], highlight)
    }
  }

  for at, case in review.queue {
    highlight = Highlight { tone: tone_of(case), case: at }
    highlights.on_gaps[case.first] = highlight
    highlights.add(scans_in_question(review, case), highlight)
  }

  highlights
}

fn Highlights.add(edit self, scans: [Text], highlight: Highlight) {
  for scan in scans { @on_scans.get_or_insert(scan, []).push(highlight) }
}

fn Highlights.all_on(self, slot: Slot) -> List<Highlight> {
  if slot is :missing(gap) {
    return if @on_gaps.get(gap) is some(highlight) { [highlight] } else { [] }
  }

  slot.scans().flat_map(scan => @on_scans.get(scan) else [])
}

// A leaf may be in several cases, and then the `preferred` one is shown.
pub fn Highlights.on(self, slot: Slot, preferred: Int) -> Highlight? {
  all = @all_on(slot)
  all.first_where(highlight => highlight.case == preferred) else all.first()
}

// The open cases that touch any of these slots, in the queue's order.
pub fn Highlights.cases_on(self, slots: [Slot]) -> List<Int> {
  cases = slots.flat_map(slot => @all_on(slot)).filter_map(highlight => highlight.case)
  Set.of(cases).keys().sorted()
}
