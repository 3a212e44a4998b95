// Books whose scans stop before their text does.
import test_tabs { css }
import ./advice { reviewed }
import ./cataloger { add_scan, agree, cases, drawn, open_list, rescans }
import ./gaps { Reason }
import ./notation { Habit, UpToFour, scanned }

test "a last catchword in a short gathering is a skipped leaf, until it's inserted" with test_tabs {
  tab = open_list(scanned("1*2 2 3"))
  expect cases(tab) == ["Skipped leaf: after 006"]
  expect drawn(tab) == "001 002 003 004 005 006 absent"
  expect tab.texts(css(".word.differs")) == ["w4a"]
  expect tab.texts(css(".choices button")) == ["Skipped: rescan", "Old loss", "Nothing missing"]
  agree(tab)
  expect rescans(tab) == ["Both sides of leaf 4 of gathering 1|after 006|w4a|"]
  tab.click("Insert the new scans: after 006")
  add_scan(tab, "007", "w4a", "w4b")
  add_scan(tab, "008", "w4b", "")
  tab.click("Close")
  expect rescans(tab) == [] and cases(tab) == []
}

test "a book that ends with no catchword may end inside a gathering" with test_tabs {
  expect open_list(scanned("1*2 2 3.")).is_visible("No breaks were found")
}

test "after a complete gathering a rescan is proposed, but nothing may be missing" with test_tabs {
  tab = open_list(scanned("1*2 2 3 4"))
  expect cases(tab) == ["Missing ending: after 008"]
  expect tab.texts(css(".choices .primary")) == ["Skipped: rescan"]
  tab.click("Nothing missing")
  expect cases(tab) == [] and rescans(tab) == []
}

test "a booklet that's half scanned is one rescan, of the leaves after the last" with test_tabs {
  tab = open_list(scanned("1*2 2"))
  expect cases(tab) == ["Skipped leaf: after 004"]
  expect drawn(tab) == "001 002 003 004 absent absent"
  agree(tab)
  expect cases(tab) == []
  expect rescans(tab) == ["Both sides of leaves 3 and 4 of gathering 1|after 004|w3a|"]
}

test "so is one that lacks its last two leaves of six" with test_tabs {
  tab = open_list(scanned("1*3 2 3 4"))
  expect cases(tab) == ["Skipped leaf: after 008"]
  agree(tab)
  expect rescans(tab) == ["Both sides of leaves 5 and 6 of gathering 1|after 008|w5a|"]
}

test "the last leaf can be half of a lost sheet" with test_tabs {
  tab = open_list(scanned("1*2 2 3 4 6*2 7"))
  expect cases(tab) == ["Lost sheet: between 008 and 009", "Lost sheet: after 012"]
  tab.click(css("#case-1"))
  expect tab.texts(css(".choices .primary")) == ["Old loss"]
  expect drawn(tab) == "absent 009 010 011 012 absent"
}

test "a last catchword that a repair would take away is part of its case" with test_tabs {
  tab = open_list(scanned("1*2 2 3 3"))
  expect cases(tab) == ["Repeated leaf: set 007–008 aside"]
  agree(tab)
  expect cases(tab) == ["Skipped leaf: after 006"]
}

fn reasons_in_queue(list: Str) -> List<Reason> {
  reviewed(list).queue.filter_map(case => if case.advice is :judge(reason) { reason } else { none })
}

test "a rescan is proposed after a gathering that isn't counted" {
  expect reasons_in_queue(scanned("1 2 3")) == [:uncounted]
  expect reasons_in_queue(scanned("1*1 2 3")) == [:uncounted]
}

test "a last catchword isn't taken for a misspelling of its own page's first word" {
  expect reasons_in_queue("1|a|قال|إلى|1\n2|b|إلى الملك|الى") == [:partner_present]
}

type Leaves = Int where 1 <= it <= 28

test "wherever the scans stop, a rescan is proposed, and the gathering's last leaves are absent" (
  sheets: UpToFour,
  count: Leaves,
  habit: Habit,
) {
  size = 2 * sheets
  leaves = List.filled_by(count, at => "{at + 1}{if at % size == 0 { "*{sheets}" } else { "" }}")
  checked = reviewed(scanned(leaves.join(" "), habit))
  expect checked.queue.map(case => case.first.from) == [(2 * count).zero_pad(3)]
  case = checked.queue[0]
  expect case.advice is :judge(reason) and reason.verdict == :skipped
  slots = checked.gatherings.flat_map(gathering => gathering.slots)
  expect slots.size == count.ceil_div(size) * size
  expect slots[count..].all(slot => slot == :missing(case.first))
}
