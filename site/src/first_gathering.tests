// Leaves that come to be before the first Sheets.
import random
import test_tabs
import ./advice { agree_to_all, queue_for, typed_in }
import ./cataloger { add_scan, agree, cases, open_list, order, rescan_folios, rescans }
import ./gaps { page_named }
import ./manuscript { Manuscript }
import ./notation { Habit, fronts_only, numbered, scanned, with_folios }
import ./reports { rescan_list }
import ./review { review }

// The fronts in each gathering, as in "w1a w2a", with "?" for a slot that has none.
fn fronts_by_gathering(manuscript: Manuscript) -> List<Text> {
  checked = review(manuscript)
  checked.gatherings.map(gathering => {
    gathering.slots
      .map(slot => match slot {
        :scanned(some(front), _) => copy page_named(checked.book.reading, front).scan.opening
        else => "?"
      })
      .join(" ")
  })
}

const both_complete: List<Text> = ["w1a w2a w3a w4a", "w5a w6a w7a w8a"]

test "a leaf that a repair puts first joins the first gathering" {
  notation = each(
    "4*2 2 3 1 5*2 6 7 8.",
    "2*2 1 3 4 5*2 6 7 8.",
    "2*2 3 4 5*2 6 7 8. 1",
    "2*2 3 4 5*2 6 7 8. 1*2",
  )

  list = scanned(notation, Habit.all[each(0..3)])
  var manuscript = typed_in(each(list, numbered(list)))
  expect review(manuscript).queue.size == 1
  expect agree_to_all(edit manuscript).size == 1
  expect fronts_by_gathering(manuscript) == both_complete
}

test "even if a catchword fails in it, but only as far as it has room" {
  list = scanned("2*2 1 3 4 5*2 6 7 8.").replace("w3b|w4a", "w3b|xx")
  var manuscript = typed_in(each(list, numbered(list)))
  expect agree_to_all(edit manuscript) == ["Misplaced leaf", "Faulty catchword"]
  manuscript = typed_in(scanned("3*2 4 5 6*1 7. 1 2"))
  expect agree_to_all(edit manuscript) == ["Misplaced leaf"]
  expect fronts_by_gathering(manuscript) == ["w1a ? ? ?", "w2a w3a w4a w5a", "w6a w7a"]
}

test "a whole book that was scanned backwards has its own gatherings" {
  backwards = "8b.*2 8a 7b 7a 6b 6a 5b 5a 4b*2 4a 3b 3a 2b 2a 1b 1a"
  var manuscript = typed_in(scanned(backwards, Habit.all[each(0..3)]))
  expect agree_to_all(edit manuscript) == ["Scanned backwards"]
  expect fronts_by_gathering(manuscript) == both_complete
}

test "a leaf that was typed there joins it too, if it runs on by catchword or by number" {
  notation = "1 2*2 3 4 5*2 6 7 8."
  list = each(scanned(notation), numbered(scanned(notation)), numbered(fronts_only(notation)))
  expect queue_for(list) == [] and fronts_by_gathering(typed_in(list)) == both_complete
}

test "but not if the gathering has a gap of its own" {
  list = scanned("1 2*2 3 5 6*2 7 8 9.")
  expect queue_for(each(list, numbered(list))) == ["Skipped leaf: between 006 and 007"]
}

test "nor if nothing joins it on, they don't all fit, or it has Sheets of its own" {
  list = each(
    fronts_only("1 2*2 3 4 5*2 6 7 8"),
    scanned("1 2 3*2 4 5 6*2 7 8 9."),
    scanned("1*2 2*2 3 4 5*2 6 7 8."),
  )

  expect fronts_by_gathering(typed_in(list)).size == 3
}

test "a skipped first leaf is asked for before the first number, and Sheets can stay"
    with test_tabs {
  tab = open_list(with_folios(scanned("2*2 3 4 5*2 6 7 8."), "2"))
  agree(tab)
  expect cases(tab) == [] and rescan_folios(tab) == ["before 2"]
  tab.click("Insert the new scans: in the gathering from 001 to 006")
  add_scan(tab, "015", "w1a", "w1b")
  add_scan(tab, "016", "w1b", "w2a")
  tab.click("Close")
  expect order(tab).starts_with("015 016 001 002")
  expect cases(tab) == [] and rescans(tab) == []
}

test "so it is if the gathering's last leaf was skipped too" {
  var manuscript = typed_in(numbered(scanned("2*2 3 5*2 6 7 8.")))
  _ = agree_to_all(edit manuscript)
  expect rescan_list(review(manuscript)).map(it => (it.folios, it.insert_after))
    == [("before 2", none), ("between 3 and 5", "004")]
}

type Disorder = one_moved | two_exchanged | backwards

// Sheets is typed on the first scan of each gathering, whichever leaf that shows.
test "whichever gatherings are out of order, the advice leaves the book's own and no verdicts" (
  seed: u32,
  habit: Habit,
  disorder: Disorder,
  is_numbered: Bool,
) {
  var rng = random.new(seed)
  var real = List<Text>(), scans = List<Text>(), count = 0
  sizes = List.filled_by(rng.between(1, 3), _ => 2 * rng.between(2, 3)) + [2]
  spoiled = rng.below(sizes.size - 1)
  for index, size in sizes {
    var leaves = List.filled_by(size, at => count + at + 1)
    real.push(leaves.map(leaf => "w{leaf}a").join(" "))
    count += size
    (from, to) = (rng.below(size), rng.below(size))
    if index == spoiled and disorder == :one_moved { leaves.insert(to, leaves.remove(from)) }
    if index == spoiled and disorder == :two_exchanged { leaves.swap(from, to) }
    var own = leaves.flat_map(leaf => ["{leaf}a", "{leaf}b"])
    if index == spoiled and disorder == :backwards { own.reverse() }
    own[0].add("*{size / 2}")
    scans.append(own)
  }

  list = scanned(scans.join(" ") + ".", habit)
  var manuscript = typed_in(if is_numbered { numbered(list) } else { list })
  _ = agree_to_all(edit manuscript)
  expect manuscript.judgments.all(judgment => judgment.ruling is :accepted(_))
  expect fronts_by_gathering(manuscript) == real
}
