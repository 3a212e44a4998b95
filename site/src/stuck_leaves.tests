// Two leaves that were turned at once, where one gathering ends and the next starts.
import test_tabs { css }
import ./advice { reviewed }
import ./cataloger { add_scan, agree, cases, drawn, open_list, rescans }
import ./gatherings { Slot }
import ./notation { Habit, UpToThree, scanned, wordy }

test "an opening that's skipped between two gatherings is one case" with test_tabs {
  tab = open_list(scanned("1*2 2 3 4a 5b*2 6 7 8."))
  expect cases(tab) == ["Skipped opening: between 007 and 008"]
  expect tab.texts(css("figcaption")) == ["Gathering 1, of 2 sheets", "Gathering 2, of 2 sheets"]
  expect drawn(tab) == "001 002 003 004 005 006 007 ? ? 008 009 010 011 012 013 014"
  expect tab.texts(css(".diagram .current .number")) == ["4", "1"]
  agree(tab)
  expect rescans(tab)
    == ["The back of 007, the front of 008, and anything between|between 007 and 008|w4b|w5b"]
  tab.click("Insert the new scans: between 007 and 008")
  add_scan(tab, "015", "w4b", "w5a")
  add_scan(tab, "016", "w5a", "w5b")
  tab.click("Close")
  expect rescans(tab) == [] and cases(tab) == []
}

test "with bare backs, the mark on a side b shows where it was skipped" with test_tabs {
  tab = open_list(scanned("1*2 2 3 4a 5b*2 6 7 8.", :bare_backs))
  expect cases(tab) == ["Skipped opening: between 007 and 008"]
  expect tab.has_text(
    css(".reasoning"),
    "A gathering starts at 008, which should be the back of 007.",
  )
  tab.click("Nothing missing")
  expect cases(tab) == ["Skipped or lost: in the gathering from 001 to 006"]
  tab.click("Reopen: between 007 and 008")
  expect cases(tab) == ["Skipped opening: between 007 and 008"]
}

// Each gathering has some sheets, and perhaps its first leaf stuck to the one before. Where a front
// has a catchword, the later leaves in a gathering may stick too.
test "wherever openings are skipped, each is one case, and each scan is drawn on its own leaf" (
  plan: List<(UpToThree, List<Bool>)>,
  habit: Habit,
) {
  var scans = List<Text>(), gatherings = List<List<Slot>>(), skipped = List<Text>(), number = 0
  for (sheets, sticks) in plan.first_items(5) {
    gatherings.push([])
    for at in 0..2 * sheets {
      number += 1
      (front, back) = ("{number}a", "{number}b")
      mark = if at == 0 { "*{sheets}" } else { "" }
      is_stuck = sticks.get(at) == true and (at == 0 or habit == :every_page)
      if is_stuck and scans.size >= 2 and scans[scans.size - 2].starts_with("{number - 1}a") {
        scans[scans.size - 1] = "{back}{mark}"
        edit earlier = gatherings[gatherings.size - if at == 0 { 2 } else { 1 }]
        earlier[earlier.size - 1] = :scanned("{number - 1}a", none)
        gatherings[gatherings.size - 1].push(:scanned(none, back))
        skipped.push("{number - 1}a opening_skipped {back}")
      } else {
        scans.append(["{front}{mark}", back])
        gatherings[gatherings.size - 1].push(:scanned(front, back))
      }
    }
  }

  if scans.is_empty() { return }
  checked = reviewed(wordy(scans.join(" ") + ".", habit))
  expect checked.gatherings.map(gathering => gathering.slots) == gatherings
  expect skipped == checked.queue.map(case => {
    reason = if case.advice is :judge(it) { it.name } else { "a repair" }
    "{case.first.from} {reason} {case.first.to}"
  })
}
