// Counts the leaves of each gathering that has its sheets typed.
import ./assessment { Assessment }
import ./breaks { Break, links_around }
import ./leaves { Leaf }
import ./sheet_marks { Stretch, place_marks, stretches }

// The leaves of a gathering that has its sheets typed. It has `extra` leaves more than those sheets
// can hold, and `has_break` if a catchword fails in it or at either end. If it has too many, an
// excused catchword inside it isn't such a break.
pub data Count { start: Int, end: Int, extra: Int, has_break: Bool }

// Counts the book as it stands, since the counts help to decide which repairs are proposed.
pub fn count_leaves(assessed: Assessment) -> List<Count> {
  leaves = assessed.book.reading
  stretches(leaves, place_marks(assessed)).filter(it => it.is_marked).map(it => Count {
    start: it.start,
    end: it.end,
    extra: -it.room(),
    has_break: has_failing_link(leaves, it, assessed.excused),
  })
}

fn has_failing_link(leaves: [Leaf], stretch: Stretch, excused: [Break]) -> Bool {
  own = leaves[stretch.start..stretch.end]
  inside = excused.filter(it => {
    stretch.room() < 0 and [it.from, it.to].all(scan => own.any(leaf => leaf.has_scan(scan)))
  })

  links_around(leaves, stretch.start, stretch.end, inside).has(:differs)
}
