import test_tabs { BrowserTab, css, open_tab, role }

with test_tabs

fn labels_in_queue(tab: BrowserTab) -> List<Text> { tab.texts(css(".cases strong")) }

fn judged(tab: BrowserTab) -> List<Text> { tab.texts(css(".judged strong")) }

test "the sample's queue has one case for each thing that's wrong with it" {
  tab = open_tab("/")
  expect labels_in_queue(tab) == [
    "Skipped leaf", "Repeated leaf", "Lost sheet", "Reversed leaf", "Lost sheet", "Misplaced leaf",
    "Spelling", "Skipped opening",
  ]

  expect tab.texts(css(".cases small")) == [
    "between 004 and 005", "set 011–012 aside", "between 018 and 019", "turn 021–022 over",
    "between 026 and 027", "put 033–034 after 037–038", "between 042 and 043",
    "between 049 and 050",
  ]
}

test "judging a case brings up the next, and is remembered" {
  tab = open_tab("/")
  tab.type("Note", " a stub is visible ")
  tab.click("Old loss")
  expect tab.texts(css(".case h2")) == ["Was this scanned twice?"]
  expect tab.value("Note") == ""
  tab.reload()
  expect judged(tab) == ["Old loss"] and labels_in_queue(tab).size == 7
  expect tab.texts(css(".judged q")) == ["a stub is visible"]
}

test "the tabs count the open cases and the rescans" {
  tab = open_tab("/")
  for _ in 0..3 { tab.press("y") }

  expect tab.texts(css("[role=tab] .badge")) == ["5", "1"]
}

test "a double click judges one case" {
  tab = open_tab("/")
  tab.click(css("#case-2"))
  tab.double_click(css(".choices .primary"))
  expect judged(tab) == ["Old loss"]
}

test "a half-written note stays with its own case" {
  tab = open_tab("/")
  tab.type("Note", "look for a stub")
  tab.click(css("#case-3"))
  expect tab.value("Note") == ""
  tab.click("Turn it over")
  tab.click(css("#case-0"))
  expect tab.value("Note") == "look for a stub"
}

test "an old loss isn't offered for a break inside a leaf" {
  tab = open_tab("/")
  expect tab.texts(css(".choices button")) == ["Skipped: rescan", "Old loss", "Nothing missing"]
  tab.click(css("#case-7"))
  expect tab.texts(css(".choices button")) == ["Skipped: rescan", "Nothing missing"]
}

test "declining a move leaves its three breaks to be judged" {
  tab = open_tab("/")
  tab.click(css("#case-5"))
  tab.click("No, leave it")
  expect tab.texts(css(".cases small"))[5..8]
    == ["between 032 and 033", "between 034 and 035", "between 038 and 039"]
}

test "reopening an earlier judgment brings back its case and its note" {
  tab = open_tab("/")
  tab.type("Note", "unsure")
  tab.click("Skipped: rescan")
  tab.click("Set the repeat aside")
  tab.click(css("#case-4"))
  tab.click("Reopen: between 004 and 005")
  expect judged(tab) == ["Repeated leaf"]
  expect tab.texts(css(".cases [aria-current=true] strong")) == ["Skipped leaf"]
  expect tab.value("Note") == "unsure"
}

test "undo and redo step through the judgments, but not over another tab's" {
  tab = open_tab("/")
  expect tab.is_disabled("Undo")
  tab.click("Skipped: rescan")
  tab.click("Undo")
  expect judged(tab) == []
  tab.click("Redo")
  expect judged(tab) == ["Skipped: rescan"]
  other = open_tab("/")
  other.click("Set the repeat aside")
  expect judged(tab) == ["Skipped: rescan", "Repeated leaf"]
  expect tab.is_disabled("Undo")
}

test "the keys move through the queue and agree, once for each press" {
  tab = open_tab("/")
  for key in ["k", "j", "j", "j", "k"] { tab.press(key) }

  tab.key_down("y")
  tab.key_repeat("y")
  tab.key_up("y")
  expect tab.texts(css(".judged small")) == ["between 018 and 019"]
  tab.press("ctrl+z")
  expect judged(tab) == []
}

test "no key judges a case from a note, from a dialog or from another screen" {
  tab = open_tab("/")
  tab.press_in("Note", "y")
  tab.click("How it works")
  tab.press("y")
  tab.click("Close")
  tab.click(role(:tab, "Rescan list"))
  tab.press("y")
  expect tab.is_disabled("Undo")
}

test "the page survives someone who presses things at random" {
  set_time_limit(120s)
  tab = open_tab("/")
  tab.run_random_steps(80)
}

test "every screen fits a phone" {
  tab = open_tab("/")
  tab.resize(360, 740)
  tab.click(css("#case-5"))
  for screen in ["Breaks", "Reading order", "Rescan list", "Scans"] {
    tab.click(role(:tab, screen))
    expect not tab.overflows_horizontally(css("html"))
  }
}
