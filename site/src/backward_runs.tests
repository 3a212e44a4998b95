// Leaves that were scanned from the wrong end, each back first.
import test_tabs { css }
import ./advice { agree_to_all, order_of, queue_for, typed_in }
import ./cataloger { agree, cases, open_list, order, rescans }
import ./notation { Habit, numbered, scanned }

const four_backwards = "1*3 5b 5a 4b 4a 3b 3a 2b 2a 6."

test "a run that was scanned backwards is put right in one case" with test_tabs {
  tab = open_list(numbered(scanned(four_backwards, :backs_only)))
  expect cases(tab) == ["Scanned backwards: turn 003–010 over, last leaf first"]
  expect tab.texts(css(".choices button")) == ["Turn them over", "No, leave it"]
  agree(tab)
  expect cases(tab) == [] and rescans(tab) == []
  expect order(tab) == "001 002 010 009 008 007 006 005 004 003 011 012"
}

test "so it is whichever words and numbers are typed, and two leaves are enough" {
  (notation, expected) = each(
    (four_backwards, "001 002 010 009 008 007 006 005 004 003 011 012"),
    ("1*3 2 4b 4a 3b 3a 5 6.", "001 002 003 004 008 007 006 005 009 010 011 012"),
  )

  list = scanned(notation, Habit.all[each(0..3)])
  var manuscript = typed_in(each(list, numbered(list)))
  met = agree_to_all(edit manuscript)
  expect order_of(manuscript) == expected and met == ["Scanned backwards"]
}

test "leaves between two missing sides weren't scanned backwards" {
  expect queue_for(scanned("1*3 2 3b 4 5a 6.", each(Habit.backs_only, :bare_backs)))
    == ["Skipped side: the front of 005", "Skipped side: the back of 008"]
}
