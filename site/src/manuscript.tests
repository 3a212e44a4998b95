// What becomes of the judgments when the list of scans changes under them.
import test_tabs { role }
import ./cataloger { add_scan, agree, cases, open_list, order, rescans }
import ./notation { scanned }

test "a verdict and its note outlast a correction of a scan's name" with test_tabs {
  tab = open_list(scanned("1*2 3 4."))
  tab.type("Note", "tight gutter")
  agree(tab)
  tab.click(role(:tab, "Scans"))
  tab.click("Correct 002")
  tab.type("Scan", "002.tif")
  tab.click("Save")
  expect cases(tab) == []
  expect rescans(tab) == ["Both sides of leaf 2 of gathering 1|between 002.tif and 003|w2a|w3a"]
  expect tab.is_visible("tight gutter")
}

test "a new scan isn't set aside for having the name of one that was removed" with test_tabs {
  tab = open_list(scanned("1*2 2 3 9."))
  tab.click(role(:tab, "Reading order"))
  tab.click("Rearrange 007")
  tab.click("Set it aside")
  tab.click(role(:tab, "Scans"))
  for name in ["008", "007"] {
    tab.click("Correct {name}")
    tab.click("Remove")
  }

  tab.click("Add scans")
  expect tab.value("Scan") == "007"
  add_scan(tab, "007", "w4a", "w4b")
  add_scan(tab, "008", "w4b", "")
  tab.click("Close")
  expect order(tab) == "001 002 003 004 005 006 007 008" and cases(tab) == []
}

test "a back that was moved by hand stays there when its front is rescanned" with test_tabs {
  tab = open_list("1|a\n2|b\n4|b\n5|a\n6|b")
  agree(tab)
  tab.click(role(:tab, "Reading order"))
  tab.click("Rearrange 4")
  tab.type("Or move it", "start")
  tab.click("At the start")
  tab.click("Move")
  tab.click(role(:tab, "Rescan list"))
  tab.click("Insert the new scans: the front of 4")
  add_scan(tab, "3", "", "")
  tab.click("Close")
  expect order(tab) == "3 4 1 2 5 6"
}
