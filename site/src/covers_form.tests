// Covers and charts as they're typed in, corrected, removed and saved.
import test_tabs { BrowserTab, css, open_tab, role, wait }
import ./cataloger { add_scan, agree, cases, open_list, order, rescans }
import ./notation { numbered, scanned }

with test_tabs

const side_x = "x (cover or chart)"

fn expect_cover_first(tab: BrowserTab) {
  expect cases(tab) == []
  expect order(tab) == "cover 001 002 003 004 005 006 007 008"
  rows = tab.texts(css(".order td bdi")).chunks(6).list()
  expect rows[0][..3] == ["", "cover", "Front cover"] and rows[1][..2] == ["1a", "001"]
}

test "a cover that's added at the start is first, after a reload too, and in a file of the work" {
  tab = open_list(scanned("1*2 2 3 4."))
  tab.click(role(:tab, "Scans"))
  tab.click("Add scans")
  tab.type("Place in the list", "start")
  tab.click("At the start")
  tab.type("Side", side_x)
  add_scan(tab, "cover", "Front cover", "")
  tab.click("Close")
  expect tab.texts(css("td bdi"))[..6] == ["cover", "x", "Front cover", "", "", ""]
  expect_cover_first(tab)
  tab.reload()
  expect_cover_first(tab)
  tab.click("More")
  tab.click("Save this work to a file")

  other = open_tab("/", browser: "colleague")
  other.click("Check your own list")
  other.add_file("work.json", "text/plain", tab.downloads()[0].body)
  other.drop_files("List of scans", ["work.json"])
  wait(1s)
  expect_cover_first(other)
}

test "the form refuses one that has a catchword, sheets or a folio" {
  tab = open_list(scanned("1."))
  tab.click(role(:tab, "Scans"))
  tab.click("Add scans")
  tab.type("Side", side_x)
  for field in ["Catchword", "Sheets, if a gathering starts here", "Folio"] {
    tab.type(field, "2")
    tab.click("Add")
    wait(1s)
    expect tab.texts(role(:alert))
      == ["A cover or a chart, with the side x, can't have a catchword, sheets or a folio."]
    expect tab.texts(css("dialog [role=status].muted")) == [""]
    tab.type(field, "")
  }

  tab.click("Close")
  expect order(tab) == "001 002"
}

test "one can be corrected and removed" {
  tab = open_list(scanned("1 x 2."))
  tab.click(role(:tab, "Scans"))
  tab.click("Correct 003")
  tab.type("Opening words", "Gray card")
  tab.click("Save")
  expect tab.texts(css("td bdi"))[12..15] == ["003", "x", "Gray card"]
  tab.click("Correct 003")
  tab.click("Remove")
  expect order(tab) == "001 002 004 005"
}

test "a page that turns out to be a chart leaves the rescan list" {
  tab = open_list(scanned("1 x 2.").replace("|x|", "|a|"))
  while not cases(tab).is_empty() {
    tab.click("Skipped: rescan")
    wait(1s)
  }

  expect rescans(tab).any(entry => entry.contains("003"))
  tab.click(role(:tab, "Scans"))
  tab.click("Correct 003")
  tab.type("Side", side_x)
  tab.click("Save")
  expect rescans(tab) == [] and cases(tab) == [] and order(tab) == "001 002 003 004 005"
}

test "the side that's suggested after a chart goes on from the page before it" {
  tab = open_list(scanned("x 1a x 1b x"))
  tab.click(role(:tab, "Scans"))
  for (chart, side) in [("001", "recto"), ("003", "verso"), ("005", "recto")] {
    tab.click("Insert after {chart}")
    expect tab.value("Side") == side
    tab.click("Close")
  }
}

test "rescans for either end of the book go inside the covers" {
  (list, place, rows) = each(
    (scanned("x x 1b 2. x"), "the front of 003", "001 002 new 003 004 005 006"),
    (scanned("x 1 x"), "after 003", "001 002 003 new 004"),
    (
      numbered(scanned("x 2*1 3*1 4.")),
      "in the gathering from 002 to 003",
      "001 new 002 003 004 005 006 007",
    ),
  )

  tab = open_list(list)
  agree(tab)
  tab.click(role(:tab, "Rescan list"))
  tab.click("Insert the new scans: {place}")
  add_scan(tab, "new", "", "")
  tab.click("Close")
  expect order(tab) == rows
}

test "a list that starts with a cover shows how its first page was read" {
  tab = open_tab("/")
  tab.click("Check your own list")
  tab.type("List of scans", "1|x|غِلاف\n2|a|قال|ثم")
  expect tab.has_text(css(".first-scan"), "The first page is")
  expect tab.texts(css(".first-scan bdi")) == ["2", "قال", "ثم"]
}

test "the help explains them" {
  tab = open_tab("/")
  tab.click("How it works")
  expect tab.has_text(css(".terms"), "Give a cover or a color chart the side x")
}
