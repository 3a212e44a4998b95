// What the page would advise for a typed list, for tests that needn't open it. Those that do open
// it use cataloger.tests.
import ./book { Book }
import ./focus { pages_of }
import ./manuscript { Judgment, Manuscript, Ruling }
import ./notation { written }
import ./review { Review, review }
import ./scans { ScanList }
import ./typed_list { read_list }
import ./wording { label_of, subject_of }

pub fn scans_in(list: Str) -> ScanList {
  read = read_list(list)
  if not read.bad_lines.is_empty() { panic("the list is wrong") }
  read.scans
}

pub fn book_of(list: Str) -> Book { Book(scans_in(list)) }

pub fn typed_in(list: Str, rulings: [Ruling] = []) -> Manuscript {
  judgments = rulings.map(ruling => Judgment { ruling })
  Manuscript { title: "", scans: scans_in(list), judgments }
}

pub fn reviewed(list: Str, rulings: [Ruling] = []) -> Review { review(typed_in(list, rulings)) }

pub fn rule(edit manuscript: Manuscript, ruling: Ruling) {
  manuscript.judgments.push(Judgment { ruling })
}

// How the scans are paired into leaves, as in "001 002 | 003".
pub fn paired(list: Str) -> Text { written(book_of(list).paired) }

// Each case, as in "Skipped leaf: between 004 and 005".
pub fn queue_of(manuscript: Manuscript) -> List<Text> {
  checked = review(manuscript)
  checked.queue.map(case => "{label_of(case)}: {subject_of(checked.book.paired, case)}")
}

pub fn queue_for(list: Str) -> List<Text> { queue_of(typed_in(list)) }

// Agrees to whichever case is first until none is left, and returns their labels.
pub fn agree_to_all(edit manuscript: Manuscript) -> List<Text> {
  var met = List<Text>()
  while review(manuscript).queue.first() is some(case) {
    if met.size > 200 { panic("the advice goes round in circles") }
    met.push(label_of(case))
    rule(edit manuscript, case.advised())
  }

  met
}

pub fn agree_to_first(edit manuscript: Manuscript) {
  rule(edit manuscript, review(manuscript).queue[0].advised())
}

pub fn decline_first(edit manuscript: Manuscript) {
  :accepted(repair) = review(manuscript).queue[0].advised() else panic("it isn't a repair")
  rule(edit manuscript, :declined(repair))
}

// The scans of the reading order.
pub fn order_of(manuscript: Manuscript) -> Text {
  pages_of(review(manuscript).book.reading).map(page => page.scan.name).join(" ")
}
