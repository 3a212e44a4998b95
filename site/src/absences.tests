import random
import test_tabs
import ./advice { agree_to_all, queue_for, queue_of, reviewed, scans_in, typed_in }
import ./cataloger { agree, cases, drawn, open_list, rescans }
import ./notation { Habit, fronts_only, numbered, scanned, with_folios }
import ./reports { rescan_list }
import ./review { review }

test "an opening that's skipped in the last gathering is just the jump's case" with test_tabs {
  tab = open_list(numbered(scanned("1*2 2 3 4 5*2 6a 7b 8.", :bare_backs)))
  expect cases(tab) == ["Skipped opening: between 011 and 012"]
  expect drawn(tab) == "009 010 011 ? ? 012 013 014"
  agree(tab)
  expect cases(tab) == []
}

test "a leaf that only the numbers show is drawn in its place" with test_tabs {
  tab = open_list(numbered(fronts_only("1*2 3 4 5*1 6")))
  expect cases(tab) == ["Skipped leaf: between 002 and 003"]
  expect drawn(tab) == "001 002 absent 003 004 005 006"
  agree(tab)
  expect rescans(tab) == ["Both sides of leaf 2 of gathering 1|between 002 and 003||w3a"]
}

test "so it is with no sheets typed" with test_tabs {
  expect drawn(open_list(numbered(fronts_only("1 3")))) == "001 002 absent 003 004"
}

test "a jump accounts for a shortfall wherever its own case is put" {
  list = each(fronts_only("1*2 2 4 5*2 6 7 8"), scanned("1*2 2a 3b 4 5*2 6 7 8.", :bare_backs))
  expect queue_for(with_folios(list, "1 - - - - - 8")).size == 1
  expect queue_for(numbered(fronts_only("1*2 2 3 4a 5b*2 6 7 8"))).size == 1
  expect queue_for(numbered(scanned("1*3 2a 4b 5 6 7*1 8."))).size == 1
}

test "a gathering that lacks more than that is still asked about" {
  expect queue_for(with_folios(fronts_only("1*3 2 4 5 7*1 8"), "1 2 4 5 6 7"))
    == ["Skipped or lost: in the gathering from 001 to 008", "Skipped leaf: between 004 and 005"]
}

test "and so is one whose jump is judged to have nothing missing" {
  var manuscript = typed_in(with_folios(scanned("1*2 2 3 4*1 5."), "1 3 4 5 6"))
  expect queue_of(manuscript) == ["Number passed over: between 002 and 003"]
  expect agree_to_all(edit manuscript) == ["Number passed over", "Skipped or lost"]
}

fn asked_for(list: Str) -> List<Text> {
  var manuscript = typed_in(list)
  _ = agree_to_all(edit manuscript)
  rescan_list(review(manuscript)).map(entry => "{entry.what}, {entry.folios}")
}

test "the numbers outrank the sheets in saying which leaves are absent" {
  expect asked_for(numbered(scanned("1*3 2 3 4 7*1 8.")))
    == ["Both sides of leaves 5 and 6 of gathering 1, between 4 and 7"]
  expect asked_for(numbered(scanned("1*4 4 5 6 7 10*2 11 12."))) == [
    "Both sides of leaves 2 and 3 of gathering 1, between 1 and 4",
    "Both sides of leaf 8 of gathering 1, and leaf 1 of gathering 2, between 7 and 10",
  ]
}

test "an entry names no leaves if the numbers don't place them all" {
  expect asked_for(with_folios(fronts_only("1*2 3 4 5*1 6"), "1 - 4"))
    == ["Any leaf that has no scan, between 1 and 4"]
  expect asked_for(numbered(scanned("1*2 2 3 4 9*2 10.")))
    == ["Any leaf that has no scan, between 4 and 9"]
}

test "a gathering starts with its skipped first leaf, once that fills the jump" {
  var manuscript = typed_in(numbered(fronts_only("1*1 2 4*2 5 6")))
  expect agree_to_all(edit manuscript) == ["Skipped leaf"]
  for scan in reverse scans_in("new a|a|w3a|||3\nnew b|b").all { manuscript.insert(4, scan) }

  expect queue_of(manuscript) == [] and rescan_list(review(manuscript)) == []
}

test "whichever inner leaves are skipped, each run is one case, and each is drawn in its own slot" (
  seed: u32,
  habit: Habit?,
) {
  var rng = random.new(seed)
  var leaves = List<Text>(), is_skipped = List<Bool>()
  sizes = List.filled_by(rng.between(1, 4), _ => 2 * rng.between(1, 4))
  for size in sizes {
    (kept, start) = (rng.below(size), is_skipped.size)
    for at in 0..size {
      is_end = start + at == 0 or start + at == sizes.sum() - 1
      is_skipped.push(at != kept and not is_end and rng.chance(0.4))
      if is_skipped[start + at] { continue }
      mark = if is_skipped[start..start + at].all(it => it) { "*{size / 2}" } else { "" }
      leaves.push("{start + at + 1}{mark}")
    }
  }

  notation = leaves.join(" ") + "."
  list = if habit is some(it) { scanned(notation, it) } else { fronts_only(notation) }
  checked = reviewed(numbered(list))
  expect checked.gatherings.flat_map(it => it.slots).map(slot => slot is :missing(_)) == is_skipped
  runs = List
    .filled_by(is_skipped.size - 1, at => at)
    .count(at => is_skipped[at + 1] and not is_skipped[at])
  expect checked.queue.size == runs
  expect checked.queue.all(case => case.advice == :judge(:numbers_jump))
}
