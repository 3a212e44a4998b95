// Which leaves the diagrams color, and for which case.
import ./breaks { Break }
import ./focus { scans_in_question }
import ./gatherings { Slot }
import ./review { Review, finding_of }
import ./wording { Tone, tone_of, tone_of_verdict }

// `case` is a position in the queue. There's none for a gap that has been judged.
pub data Mark { tone: Tone, case: Int? }

pub type Marks { on_scans: Map<Text, List<Mark>>, on_gaps: Map<Break, Mark> }

pub fn marks_of(review: Review) -> Marks {
  var marks = Marks { on_scans: Map(), on_gaps: Map() }
  for finding in review.in_force.filter_map(judgment => finding_of(judgment)) {
    mark = Mark { tone: tone_of_verdict(finding.verdict), case: none }
    marks.on_gaps[finding.gap] = mark
    is_in_leaf = finding.gap.kind is not :between_leaves | :short_gathering | :long_gathering
      | :past_the_end | :jump
    if finding.verdict == :skipped and is_in_leaf {
      marks.add([finding.gap.from, finding.gap.to], mark)
    }
  }

  for at, case in review.queue {
    mark = Mark { tone: tone_of(case), case: at }
    marks.on_gaps[case.first] = mark
    marks.add(scans_in_question(review, case), mark)
  }

  marks
}

fn Marks.add(edit self, scans: [Text], mark: Mark) {
  for scan in scans { @on_scans.get_or_insert(scan, []).push(mark) }
}

fn Marks.all_on(self, slot: Slot) -> List<Mark> {
  if slot is :missing(gap) {
    return if @on_gaps.get(gap) is some(mark) { [mark] } else { [] }
  }

  slot.scans().flat_map(scan => @on_scans.get(scan) else [])
}

// A leaf may be in several cases, and then the `preferred` one is shown.
pub fn Marks.on(self, slot: Slot, preferred: Int) -> Mark? {
  all = @all_on(slot)
  all.first_where(mark => mark.case == preferred) else all.first()
}

// The open cases that touch any of these slots, in the queue's order.
pub fn Marks.cases_on(self, slots: [Slot]) -> List<Int> {
  cases = slots.flat_map(slot => @all_on(slot)).filter_map(mark => mark.case)
  Set.of(cases).keys().sorted()
}
