// Catchwords that fail though nothing is missing, in gatherings whose counts are wrong.
import test_tabs { css, role }
import ./advice { rule, scans_in }
import ./cataloger { agree, cases, open_list, rescans }
import ./gaps { Finding }
import ./manuscript { Manuscript }
import ./notation { Habit, misspelled, scanned }
import ./review { review }

test "a spelling slip doesn't hide a leaf too many" with test_tabs {
  tab = open_list(misspelled(scanned("1*2 2 3 4 5 6*2 7 8 9."), "w2a"))
  expect cases(tab)
    == ["Spelling: between 002 and 003", "Too many leaves: in the gathering from 001 to 010"]
  agree(tab)
  expect tab.has_text(css(".reasoning"), "Gathering 1 has 5 leaves")
  tab.click("Skipped: rescan")
  expect cases(tab) == []
  expect rescans(tab) == ["The whole gathering|in the gathering from 001 to 010||"]
  tab.click(role(:tab, "Scans"))
  tab.click("Correct 001")
  tab.type("Sheets, if a gathering starts here", "")
  tab.click("Save")
  expect rescans(tab) == []
}

test "nor the copies that make them too many" with test_tabs {
  tab = open_list(misspelled(scanned("1*2 2 3 4. 3 4."), "w2a"))
  expect cases(tab) == ["Spelling: between 002 and 003", "Repeated leaf: set 009–012 aside"]
}

test "nor a short last gathering" with test_tabs {
  tab = open_list(misspelled(scanned("1*2 2 3 4 5*3 6 7 8a 9b 10.", :bare_backs), "w6a"))
  for _ in 0..2 { agree(tab) }

  expect cases(tab) == []
  expect rescans(tab) == ["Any leaf that has no scan|in the gathering from 009 to 018||"]
}

test "a book whose other links all agree may still end early" with test_tabs {
  tab = open_list(misspelled(scanned("1*2 2 3 4 5*2 6 7."), "w6a"))
  expect cases(tab) == ["Spelling: between 010 and 011"]
}

test "a spelling slip that's judged to be a gap stands in for the count again" with test_tabs {
  tab = open_list(misspelled(scanned("1*2 2 3 4 5 6*2 7 8 9."), "w2a"))
  tab.click("Skipped: rescan")
  expect cases(tab) == []
}

test "wherever a catchword is judged to have nothing missing, the count is still asked about" {
  (notation, habit, expected) = each(
    ("1*2 2 3 4 5 6*1 7.", Habit.every_page, "long_gathering 001"),
    ("1*1 2 3*1 4 5 6.", Habit.backs_only, "long_gathering 005"),
    ("1*1 2 3*3 4 5.", Habit.bare_backs, "short_gathering 005"),
  )

  var scans = scans_in(scanned(notation, habit))
  at = each(0..scans.all.size)
  var scan = copy scans.all[at]
  scan.catchword = "xx"
  scans.correct(at, scan)

  // The page that it should open may have no scan, so long as the marks stay.
  if each(false, true) and at + 2 < scans.all.size and scans.all[at + 1].sheets is none {
    scans.remove(at + 1)
  }

  var manuscript = Manuscript { title: "", scans }, asked = List<Text>()
  while review(manuscript).queue.first() is some(case) {
    asked.push("{case.first.kind.name} {case.first.from}")
    finding = Finding { gap: case.first, verdict: :no_fault }
    rule(edit manuscript, :settled(finding))
  }

  expect asked.has(expected)
}
