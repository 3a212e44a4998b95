// An operator turns two leaves at once and doesn't go back far enough, so one back has no scan and
// the next has two.
import test_tabs { css }
import ./advice { agree_to_all, queue_for, typed_in }
import ./cataloger { add_scan, agree, cases, open_list, order, rescan_folios, rescans }
import ./notation { Habit, numbered, scanned }
import ./reports { rescan_list }
import ./review { review }

const went_back_too_little = "1*2 2a 3b 3 4 5*2 6 7 8."

test "the missing back is asked for, and inserting it puts the book right" with test_tabs {
  tab = open_list(numbered(scanned(went_back_too_little, :backs_only)))
  expect cases(tab) == ["Skipped side: between 004 and 005"]
  expect tab.has_text(css(".reasoning"), "004 and 006 are typed alike")
  agree(tab)
  expect rescans(tab) == ["The back of 003|after 003||"]
  expect rescan_folios(tab) == ["between 2 and 3"]
  tab.click("Insert the new scans: after 003")
  add_scan(tab, "019", "w2b", "w3a")
  tab.click("Close")
  while not cases(tab).is_empty() { agree(tab) }

  expect order(tab).starts_with("001 002 003 019 005 004 007 008") and rescans(tab) == []
}

test "neither a full count nor numbers that run on settle it" {
  list = scanned(each(went_back_too_little, "1 2a 3b 3 4."), Habit.all[each(0..3)])
  var manuscript = typed_in(each(list, numbered(list)))
  expect agree_to_all(edit manuscript).all(label => label == "Skipped side")
  entries = rescan_list(review(manuscript))
  expect not entries.is_empty()
  expect entries.all(it => it.what.starts_with("The back of 003") and it.insert_after == "003")
}

test "a faulty catchword on a back that's like no other is still nothing missing" {
  expect queue_for(scanned("1*2 2 3 4.").replace("w2b|w3a", "w2b|xx"))
    == ["Faulty catchword: between 004 and 005"]
}
