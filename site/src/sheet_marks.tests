// Which leaf a gathering starts with, when Sheets was typed on a later one or on a repeat.
import random
import test_tabs { css }
import ./advice { agree_to_all, queue_for, reviewed, rule, typed_in }
import ./cataloger { add_scan, agree, cases, open_list, rescans }
import ./gaps { Finding }
import ./gatherings { Basis }
import ./leaves { page_named }
import ./manuscript { Manuscript, Ruling }
import ./notation { Habit, UpToThree, fronts_only, numbered, scanned, wordy }
import ./review { review }

// The fronts in each gathering, as in "w1a w2a", with "?" for a slot that has none.
fn fronts_by_gathering(manuscript: Manuscript) -> List<Text> {
  checked = review(manuscript)
  checked.gatherings.map(gathering => {
    gathering.slots
      .map(slot => match slot {
        :scanned(some(front), _) => copy page_named(checked.book.reading, front).scan.opening
        else => "?"
      })
      .join(" ")
  })
}

const both_complete: List<Text> = ["w1a w2a w3a w4a", "w5a w6a w7a w8a"]

test "a leaf that a repair puts first joins the first gathering" {
  notation = each(
    "4*2 2 3 1 5*2 6 7 8.",
    "2*2 1 3 4 5*2 6 7 8.",
    "2*2 3 4 5*2 6 7 8. 1",
    "2*2 3 4 5*2 6 7 8. 1*2",
  )

  list = scanned(notation, Habit.all[each(0..3)])
  var manuscript = typed_in(each(list, numbered(list)))
  expect review(manuscript).queue.size == 1
  expect agree_to_all(edit manuscript).size == 1
  expect fronts_by_gathering(manuscript) == both_complete
}

test "even if a catchword fails in it, but only as far as it has room" {
  list = scanned("2*2 1 3 4 5*2 6 7 8.").replace("w3b|w4a", "w3b|xx")
  var manuscript = typed_in(each(list, numbered(list)))
  expect agree_to_all(edit manuscript) == ["Misplaced leaf", "Faulty catchword"]
  manuscript = typed_in(scanned("3*2 4 5 6*1 7. 1 2"))
  expect agree_to_all(edit manuscript) == ["Misplaced leaf"]
  expect fronts_by_gathering(manuscript) == ["w1a ? ? ?", "w2a w3a w4a w5a", "w6a w7a"]
}

test "a whole book that was scanned backwards has its own gatherings" {
  backwards = "8b.*2 8a 7b 7a 6b 6a 5b 5a 4b*2 4a 3b 3a 2b 2a 1b 1a"
  var manuscript = typed_in(scanned(backwards, Habit.all[each(0..3)]))
  expect agree_to_all(edit manuscript) == ["Scanned backwards"]
  expect fronts_by_gathering(manuscript) == both_complete
}

test "a leaf that was typed there joins it too, if it runs on by catchword or by number" {
  notation = "1 2*2 3 4 5*2 6 7 8."
  list = each(scanned(notation), numbered(scanned(notation)), numbered(fronts_only(notation)))
  expect queue_for(list) == [] and fronts_by_gathering(typed_in(list)) == both_complete
}

test "but not if the gathering has a gap of its own" {
  list = scanned("1 2*2 3 5 6*2 7 8 9.")
  expect queue_for(each(list, numbered(list))) == ["Skipped leaf: between 006 and 007"]
}

test "nor if nothing joins it on, they don't all fit, or it has Sheets of its own" {
  list = each(
    fronts_only("1 2*2 3 4 5*2 6 7 8"),
    scanned("1 2 3*2 4 5 6*2 7 8 9."),
    scanned("1*2 2*2 3 4 5*2 6 7 8."),
  )

  expect fronts_by_gathering(typed_in(list)).size == 3
}

type Disorder = one_moved | two_exchanged | backwards

// Sheets is typed on the first scan of each gathering, whichever leaf that shows.
test "whichever gatherings are out of order, the advice leaves the book's own and no verdicts" (
  seed: u32,
  habit: Habit,
  disorder: Disorder,
  is_numbered: Bool,
) {
  var rng = random.new(seed)
  var real = List<Text>(), scans = List<Text>(), count = 0
  sizes = List.filled_by(rng.between(1, 3), _ => 2 * rng.between(2, 3)) + [2]
  spoiled = rng.below(sizes.size - 1)
  for index, size in sizes {
    var leaves = List.filled_by(size, at => count + at + 1)
    real.push(leaves.map(leaf => "w{leaf}a").join(" "))
    count += size
    (from, to) = (rng.below(size), rng.below(size))
    if index == spoiled and disorder == :one_moved { leaves.insert(to, leaves.remove(from)) }
    if index == spoiled and disorder == :two_exchanged { leaves.swap(from, to) }
    var own = leaves.flat_map(leaf => ["{leaf}a", "{leaf}b"])
    if index == spoiled and disorder == :backwards { own.reverse() }
    own[0].add("*{size / 2}")
    scans.append(own)
  }

  list = scanned(scans.join(" ") + ".", habit)
  var manuscript = typed_in(if is_numbered { numbered(list) } else { list })
  _ = agree_to_all(edit manuscript)
  expect manuscript.judgments.all(judgment => judgment.ruling is :accepted(_))
  expect fronts_by_gathering(manuscript) == real
}

test "a gathering's first leaf is counted in that gathering once it's rescanned" with test_tabs {
  tab = open_list(scanned("1*2 2 3 4 6*2 7 8 9*1 10."))
  agree(tab)
  expect rescans(tab) == ["Both sides of leaf 1 of gathering 2|between 008 and 009|w5a|w6a"]
  tab.click("Insert the new scans: between 008 and 009")
  add_scan(tab, "019", "w5a", "w5b")
  add_scan(tab, "020", "w5b", "w6a")
  tab.click("Close")
  expect cases(tab) == []
  expect tab.texts(css(".diagram .scan"))[6..12].join(" ") == "007 008 019 020 009 010"
}

test "so it is if it's scanned last, and the gathering before has lost a sheet" with test_tabs {
  tab = open_list(scanned("1*3 3 4 6 8*2 9 10 11*1 12. 7"))
  expect cases(tab) == [
    "Lost sheet: between 002 and 003",
    "Lost sheet: between 006 and 007",
    "Misplaced leaf: put 019–020 after 007–008",
  ]
}

type Return = inserted | inserted_with_sheets | at_the_end

// Each gathering has some sheets, and any of its leaves but the last may be skipped.
test "whichever leaves are skipped, once they're scanned the gatherings are the book's own" (
  plan: List<(UpToThree, List<Bool>)>,
  how: Return,
  habit: Habit,
) {
  var sound = List<Text>(), first_pass = List<Text>(), inserted = List<Text>(), late = List<Text>()
  for (sheets, skips) in plan.first_items(5) + [(UpToThree(1), List<Bool>())] {
    var unmarked: Text = "*{sheets}"
    for at in 0..2 * sheets {
      (number, true_mark) = (sound.size + 1, if at == 0 { "*{sheets}" } else { "" })
      sound.push("{number}{true_mark}")
      if skips.get(at) == true and at < 2 * sheets - 1 {
        late.push("{number}")
        inserted.push("{number}{if how == :inserted_with_sheets { true_mark } else { "" }}")
      } else {
        first_pass.push("{number}{unmarked}")
        inserted.push("{number}{unmarked}")
        unmarked = ""
      }
    }
  }

  gaps = reviewed(wordy(ended(first_pass), habit)).queue.map(case => case.first)
  verdicts = gaps.map(gap => Ruling.settled(Finding { gap, verdict: :skipped }))

  // If no entry asked for the book's first leaf, Sheets on it would start a gathering of its own.
  is_asked_for = gaps.any(gap => gap.kind == :short_gathering)
  if late.first() == "1" and not is_asked_for { inserted[0] = "1" }
  var manuscript = if how == :at_the_end {
    typed_in(wordy("{ended(first_pass)} {late.join(" ")}", habit))
  } else {
    typed_in(wordy(ended(inserted), habit), verdicts)
  }

  while review(manuscript).queue.first_where(case => case.advice is :repair(_)) is some(case) {
    rule(edit manuscript, case.advised())
  }

  expect review(manuscript).queue == []
  expect review(manuscript).gatherings == reviewed(wordy(ended(sound), habit)).gatherings
}

// The notation for some leaves, with no catchword on the last.
fn ended(leaves: [Text]) -> Text { leaves.join(" ") + "." }

test "a gathering's mark outlives the copy that it was typed on" {
  checked = reviewed(wordy("1*1 1' 2"), [:by_hand(:set_aside("1a"))])
  expect checked.gatherings.map(gathering => gathering.basis) == [Basis.counted]
}

test "so does a mark in an opening that was scanned twice" {
  checked = reviewed(wordy("1*1 2 3a*1 2b' 3a' 3b"), [:by_hand(:set_aside("3a"))])
  expect checked.gatherings.map(gathering => gathering.basis) == [Basis.counted, :counted]
}

test "and it goes to that page alone, though other fronts open with the same word" {
  list =
    scanned("1*1 2 3 4a*2 3b 4 5 6 7.", :bare_backs).replace("w2a", "w4a").replace("w6a", "w4a")
  checked = reviewed(list, [:by_hand(:set_aside("007"))])
  expect checked.gatherings.map(gathering => gathering.slots[0].scans()[0]) == ["001", "009"]
}
