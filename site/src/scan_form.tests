import test_tabs { BrowserTab, css, open_tab, role }
import ./cataloger { open_list }

with test_tabs

fn places_in_queue(tab: BrowserTab) -> List<Text> { tab.texts(css(".cases small")) }

test "correcting a catchword from its page takes its case off the queue" {
  tab = open_tab("/")
  tab.click(css("#case-6"))
  tab.click("Correct 042")
  expect tab.value("Catchword") == "الى"
  tab.type("Catchword", "إِلَى")
  tab.click("Save")
  expect places_in_queue(tab).size == 7 and not places_in_queue(tab).has("between 042 and 043")
  tab.click("Undo")
  expect places_in_queue(tab).has("between 042 and 043")
}

test "a wrong correction is explained, and canceling it changes nothing" {
  tab = open_tab("/")
  tab.click("Correct 004")
  tab.type("Scan", "005")
  tab.click("Save")
  expect tab.texts(role(:alert)) == ["There's already a scan called 005."]
  tab.type("Scan", "004")
  tab.type("Sheets, if a gathering starts here", "0")
  tab.click("Save")
  expect tab.texts(role(:alert)) == ["A gathering has from 1 to 12 sheets, not “0”."]
  tab.click("Cancel")
  expect tab.is_disabled("Undo")
  tab.click("Correct 004")
  expect tab.value("Sheets, if a gathering starts here") == ""
}

test "inserting the rescans takes them off the rescan list" {
  tab = open_tab("/")
  tab.click("Skipped: rescan")
  tab.click(role(:tab, "Scans"))
  tab.click("Insert after 002")
  expect tab.value("Place in the list") == "After 002"
  tab.type("Place in the list", "nowhere")
  expect tab.is_disabled("Add")
  tab.focus("Scan")
  tab.click("Close")
  tab.click(role(:tab, "Rescan list"))
  tab.click("Insert the new scans: between 004 and 005")
  expect (tab.value("Scan"), tab.value("Side")) == ("059", "recto")
  tab.type("Opening words", "فلما بلغوا")
  tab.type("Catchword", "صاحب")
  tab.press_in("Catchword", "enter")
  expect (tab.value("Scan"), tab.value("Side")) == ("060", "verso")
  expect tab.is_focused("Opening words") and tab.value("Catchword") == ""
  tab.type("Opening words", "صاحب الدنيا")
  tab.type("Catchword", "ثم")
  tab.click("Add")
  tab.click("Close")
  tab.click(role(:tab, "Rescan list"))
  expect tab.is_disabled("Download")
  tab.click(role(:tab, "Breaks"))
  expect places_in_queue(tab).size == 7
  expect tab.texts(css(".diagram .scan"))[..8].join(" ") == "001 002 003 004 059 060 005 006"
}

test "a scan that another tab has removed can't be corrected" {
  tab = open_tab("/")
  tab.click("Correct 004")
  other = open_tab("/")
  other.click("Correct 004")
  other.click("Remove")
  expect places_in_queue(other)[0] == "the back of 003"
  tab.click("Save")
  expect tab.texts(role(:alert)) == ["004 is no longer in the list."]
}

test "a form that was left open doesn't write into the manuscript that another tab has started" {
  tab = open_list("001|a|one\n002|b|two")
  tab.click(role(:tab, "Scans"))
  tab.click("Correct 002")
  other = open_tab("/")
  other.click("More")
  other.click("Start the sample afresh")
  other.click("Replace it")
  tab.click("Save")
  expect tab.texts(role(:alert)) == ["002 has been changed in another tab."]
  other.click(role(:tab, "Scans"))
  expect other.texts(css("td bdi"))[6..9] == ["002", "b", "قال دبشليم الملك"]
}

test "whatever another tab has corrected, neither Save nor Remove loses it" {
  (field, typed) = each(
    ("Side", "recto"),
    ("Opening words", "كان"),
    ("Catchword", "ثم"),
    ("Sheets, if a gathering starts here", "3"),
    ("Folio", "2"),
  )

  tab = open_tab("/")
  tab.click("Correct 004")
  other = open_tab("/")
  other.click("Correct 004")
  other.type(field, typed)
  other.click("Save")
  corrected = other.stored(:local, "manuscript")
  expect corrected is not none
  tab.click(each("Save", "Remove"))
  expect other.stored(:local, "manuscript") == corrected and tab.count(role(:alert)) == 1
}
