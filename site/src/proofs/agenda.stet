part of agenda

proof fn jumps_are_judged(leaves: [Leaf], judgments: [Judgment]) {
  require every found in find_breaks(leaves) {
    found.kind == :seen_twice or verdict_on(judgments, found) is not none
  }

  require every found in own_breaks(find_jumps(leaves)) { verdict_on(judgments, found) is not none }
  claim are_jumps_judged(leaves, judgments)

  prove every first in 0..leaves.size {
    every last in 0..leaves.size {
      if is_jump(leaves, first, last) {
        any found: Break {
          is_between(found, leaves, first, last) and verdict_on(judgments, found) is not none
        }
      }
    }
  } by {
    every_jump_has_a_break(
      leaves,
      find_breaks(leaves),
      find_jumps(leaves),
      own_breaks(find_jumps(leaves)),
      first,
      last,
    )
  }
}
