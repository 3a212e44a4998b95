// Replays the cataloger's judgments on the scans, in the order in which they were given.
import ./book { Book }
import ./breaks { Break }
import ./leaves { Leaf, Page, is_side_of, scans_of }
import ./manuscript { Judgment, Manuscript }
import ./precedents { Precedents }
import ./repairing { bears_words, have_words, keeps_words, repaired, words_stay_or_are_set_aside }

part proofs/replay

// `positions` says where each judgment that could be `applied` is among the manuscript's.
pub data Replay { book: Book, applied: List<Judgment>, positions: List<Size> }

// A judgment whose leaves have gone, or a repeat whose other copy has, is passed over but not
// forgotten. It applies again if they come back.
pub fn replay(manuscript: Manuscript) -> Replay {
  claim are_at(result.applied, result.positions, manuscript.judgments)
  claim scans_of(result.book.paired) == manuscript.scans.pages()
  claim if manuscript.judgments.is_empty() { result.book.reading == result.book.paired }
  claim has_words_of_repeats(result.book, result.applied)
  claim every judgment in result.applied { manuscript.judgments.has(judgment) }
  claim every judgment in manuscript.judgments {
    judgment.ruling is not :settled(_) or result.applied.has(judgment)
  }

  var book = Book(manuscript.scans), applied = List<Judgment>(), positions = List<Size>()
  for at, judgment in manuscript.judgments {
    invariant are_at(applied, positions, manuscript.judgments) and positions.all(it => it < at)
    invariant has_words_of_repeats(book, applied)

    spec before = book
    match judgment.ruling {
      :accepted(repair) => book = repaired(book, repair) else continue
      :by_hand(step) => book = book.after([step]) else continue
      :declined(_) | :settled(_) => {}
    }

    proof judgment_keeps_words(before, book, applied, judgment)
    applied.push(judgment)
    positions.push(at)
  }

  Replay { book, applied, positions }
}

pub fn Replay.precedents(self) -> Precedents {
  Precedents {
    declined: @applied.filter_map(it => if it.ruling is :declined(repair) { repair } else { none }),
    accepted: @applied.filter_map(it => if it.ruling is :accepted(repair) { repair } else { none }),
  }
}

// Returns the judgments that are in force while these breaks are `standing`, and their positions
// among `all` of the manuscript's.
pub fn Replay.in_force(self, standing: [Break], all: [Judgment]) -> (List<Judgment>, List<Size>) {
  proved require are_at(@applied, @positions, all)
  claim are_at(result.0, result.1, all)
  claim result.0 == @applied.filter(judgment => is_about(judgment, standing))

  // The two lists are filtered alike, so they stay in step.
  proof filtering_keeps_positions(@applied, @positions, all, standing)
  (
    @applied.filter(judgment => is_about(judgment, standing)),
    @positions.filter(at => is_about(all[at], standing)),
  )
}

// A verdict lapses while its break is gone, as it is once the missing scans have been added.
fn is_about(judgment: Judgment, breaks: [Break]) -> Bool {
  judgment.ruling is not :settled(finding) or breaks.has(finding.gap)
}

pub spec fn are_at(chosen: [Judgment], positions: [Size], all: [Judgment]) -> Bool {
  positions.size == chosen.size
    and (every index, at in positions { at < all.size and all[at] == chosen[index] })
    and (every index in 1..positions.size { positions[index - 1] < positions[index] })
}

// Each page that's set aside has its words in the reading order, unless the cataloger has set it or
// its other copy aside by hand.
pub spec fn has_words_of_repeats(book: Book, judgments: [Judgment]) -> Bool {
  every spare in book.set_aside {
    every page: Page {
      if is_side_of(page, spare) and not is_aside_by_hand(judgments, spare) {
        have_words(book.reading, page) or any other in book.set_aside {
          bears_words(other, page) and is_aside_by_hand(judgments, other)
        }
      }
    }
  }
}

spec fn is_aside_by_hand(judgments: [Judgment], leaf: Leaf) -> Bool {
  any judgment in judgments { judgment.ruling == :by_hand(:set_aside(leaf.name())) }
}
