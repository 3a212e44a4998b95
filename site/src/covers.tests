import test_tabs { css, role, wait }
import ./advice { agree_to_all, queue_for, reviewed, typed_in }
import ./book { Step }
import ./cataloger { agree, cases, downloaded, drawn, open_list, order }
import ./manuscript { Manuscript, Ruling }
import ./notation { numbered, scanned }
import ./reports { reading_order }
import ./review { review }

// The scans of the reading order, with the covers and charts.
fn scans_with_covers(manuscript: Manuscript) -> Text {
  reading_order(review(manuscript)).map(line => line.scan).join(" ")
}

fn rows_after(notation: Str, steps: [Step]) -> Text {
  scans_with_covers(typed_in(scanned(notation), steps.map(step => Ruling.by_hand(step))))
}

test "covers have rows in the reading order, but aren't leaves or links" with test_tabs {
  list = scanned("x 1*2 2 3 4. x")
  tab = open_list(list.replace("001|x|Color chart", "001|x|غِلاف").replace("Color chart", ""))
  expect cases(tab) == []
  expect tab.has_text(css(".finished"), "could check 7 of the 7 links")
  expect drawn(tab) == "002 003 004 005 006 007 008 009"
  expect order(tab) == "001 002 003 004 005 006 007 008 009 010"
  expect tab.texts(css(".tally")) == ["10 scans: 10 in the reading order, and 0 set aside."]
  rows = tab.texts(css(".order td bdi")).chunks(6).list()
  expect rows.map(cells => cells[0]) == ["", "1a", "1b", "2a", "2b", "3a", "3b", "4a", "4b", ""]
  expect rows[0] == ["", "001", "غِلاف", "", "", ""] and rows[9] == ["", "010", "", "", "", ""]
  expect downloaded(tab)[1..] == rows.map(cells => cells.join(","))
  expect not tab.is_visible("Rearrange 001") and not tab.is_visible("Rearrange 010")
  expect tab.count(css(".order td button")) == 8
}

test "a chart between two leaves raises no case, however it's described" {
  list = scanned("1*2 2 x 3 4.").replace("Color chart", each("Color chart", "w2a", "w4a"))
  checked = reviewed(if each(false, true) { numbered(list) } else { list })
  expect checked.queue == []
  expect reading_order(checked)[4..6].map(line => "{line.scan}:{line.page}") == ["005:", "006:3a"]
}

test "it goes along when its leaf is moved by hand, and comes back with it" with test_tabs {
  tab = open_list(scanned("1*2 2 x 3 4."))
  tab.click(role(:tab, "Reading order"))
  tab.click("Rearrange 003")
  tab.type("Or move it", "006")
  tab.press("enter")
  tab.click("Move")
  wait(1s)
  expect order(tab) == "001 002 006 007 003 004 005 008 009"
  tab.click("Undo")
  expect order(tab) == "001 002 003 004 005 006 007 008 009"
}

test "a repair leaves the covers at the ends, even if a leaf was scanned after the back one" {
  (notation, label, rows) = each(
    ("x 1*2 2 4. 3 x", "Misplaced leaf", "001 002 003 004 005 008 009 006 007 010"),
    ("x 1*2 2 4. x 3", "Misplaced leaf", "001 002 003 004 005 009 010 006 007 008"),
  )

  var manuscript = typed_in(scanned(notation))
  expect review(manuscript).queue.size == 1
  expect agree_to_all(edit manuscript) == [label] and scans_with_covers(manuscript) == rows
}

test "charts that are described alike aren't repeats" with test_tabs {
  tab = open_list(scanned("x x 1*2 2 2 3 4. x x"))
  expect cases(tab) == ["Repeated leaf: set 007–008 aside"]
  agree(tab)
  expect cases(tab) == []
  expect order(tab) == "001 002 003 004 005 006 009 010 011 012 013 014"
}

test "those at the ends stay there when the first or last leaf is moved" {
  expect rows_after("x x 1 2. x x", [:move("003", "003", "005")])
    == "001 002 005 006 003 004 007 008"
  expect rows_after("x 1 x x 2. x", [:move("006", "006", none)])
    == "001 006 007 002 003 004 005 008"
}

test "one between the sides of a leaf follows that leaf, whichever way round it is" {
  expect queue_for(scanned("1a x 1b 2.")) == []
  expect rows_after("1a x 1b x 2.", []) == "001 003 002 004 005 006"
  expect rows_after("1a x 1b x 2.", [:turn("001")]) == "003 001 002 004 005 006"
}

test "one whose leaf is set aside stays in the reading order" {
  expect rows_after("1 x 2 x 3.", [:set_aside("004")]) == "001 002 003 006 007 008"
  expect rows_after("x 1 x 2.", [:set_aside("002")]) == "001 004 005 006"
  expect rows_after("x 1. x", [:set_aside("002")]) == "001 004"
}

test "a list may have nothing but covers" with test_tabs {
  tab = open_list(scanned("x x"))
  expect cases(tab) == [] and order(tab) == "001 002"
}
