// Sorts the breaks of a reading order by whether leaves may be absent at them.
import ./book { Book }
import ./breaks { Break, find_breaks, is_misspelling }
import ./gaps { Verdict, is_vouched_for }
import ./jumps { Jump, own_breaks }
import ./leaves { Leaf }
import ./manuscript { Judgment, finding_of, verdict_on }

// Leaves may be absent at the `gaps`. The `excused` breaks are put down to spelling, or were judged
// to have nothing missing.
pub data Assessment {
  book: read Book,
  judgments: [Judgment],
  breaks: List<Break>,
  gaps: Set<Break>,
  excused: List<Break>,
}

// The breaks that only some `jumps` show can be gaps too, though they aren't among its `breaks`.
pub fn assess(book: Book, judgments: [Judgment], jumps: [Jump] = []) -> Assessment {
  claim identical(result.book, book) and identical(result.judgments, judgments)
  claim result.is_exhaustive()
  claim every gap in result.gaps { gap.kind != :short_gathering }

  leaves = book.reading
  breaks = find_breaks(leaves)
  gaps = Set.of((breaks + own_breaks(jumps)).filter(found => is_gap(found, leaves, judgments)))
  excused = breaks.filter(found => is_excused(found, leaves, judgments))
  Assessment { book, judgments, breaks, gaps, excused }
}

// It has every break, and excuses each that was judged to have nothing missing.
pub spec fn Assessment.is_exhaustive(self) -> Bool {
  find_breaks(@book.reading) returns _
    and @breaks == find_breaks(@book.reading)
    and every found in @breaks {
      if verdict_on(@judgments, found) == Verdict.no_fault { @excused.has(found) }
    }
}

fn is_gap(found: Break, leaves: [Leaf], judgments: [Judgment]) -> Bool {
  if not found.kind.can_be_gap() { return false }
  if verdict_on(judgments, found) is some(verdict) { return verdict != :no_fault }
  not if found.kind == :jump {
    is_vouched_for(leaves, found)
  } else {
    is_misspelling(leaves, found)
  }
}

fn is_excused(found: Break, leaves: [Leaf], judgments: [Judgment]) -> Bool {
  if verdict_on(judgments, found) is some(verdict) { return verdict == :no_fault }
  found.kind.is_mismatch() and is_misspelling(leaves, found)
}

pub fn Assessment.is_judged(self, found: Break) -> Bool {
  verdict_on(@judgments, found) is not none
}

// Leaves out the breaks that were judged to have nothing missing.
pub fn Assessment.without_dismissed(self, breaks: [Break]) -> List<Break> {
  breaks.filter(found => verdict_on(@judgments, found) != Verdict.no_fault)
}

// Every break that has had a verdict, even one that's gone since.
pub fn Assessment.ever_judged(self) -> List<Break> {
  @judgments.filter_map(judgment => finding_of(judgment)?.gap)
}
