// Folio numbers as they're typed, shown and downloaded.
import test_tabs { css, role }
import ./cataloger { add_scan, cases, downloaded, open_list }
import ./notation { scanned, with_folios }

with test_tabs

test "numbers are shown as they were typed, in the diagram, the scans and the reading order" {
  tab = open_list(with_folios(scanned("1*2 2 3 4."), "١ ٢ ٣ ٤"))
  tab.reload()
  expect cases(tab) == []
  expect tab.texts(css(".diagram .pencil")) == ["f. ١", "f. ٢", "f. ٣", "f. ٤"]
  cells: List<Text> = ["١", "", "٢", "", "٣", "", "٤", ""]
  for screen in ["Scans", "Reading order"] {
    tab.click(role(:tab, screen))
    expect tab.texts(css("td:nth-child(6) bdi")) == cells
  }

  lines = downloaded(tab)
  expect lines[0].ends_with("Remark,Folio")
  expect lines[1..].map(line => Text(line.cut_last(',').1 else "?")) == cells
}

test "a leaf is drawn with the first number that's typed on it, and a scan with its own" {
  tab = open_list("1|a||||7\n2|b||x||8\n3|a|y\n4|b||||9")
  expect tab.texts(css(".diagram .pencil")) == ["f. 7", "f. 9"]
  expect tab.texts(css(".strip .pencil")) == ["f. 7", "f. 8", "f. 9"]
}

test "the form takes a folio, keeps it through a correction, and explains a wrong one" {
  tab = open_list(scanned("1."))
  tab.click(role(:tab, "Scans"))
  tab.click("Add scans")
  add_scan(tab, "003", "w2a", "", folio: "3b")
  expect tab.texts(role(:alert)) == ["A folio is a whole number from 1 to 9999, not “3b”."]
  add_scan(tab, "003", "w2a", "", folio: "٢")
  expect tab.value("Folio") == ""
  tab.click("Close")
  tab.click("Correct 003")
  tab.type("Catchword", "w2b")
  tab.click("Save")
  expect tab.texts(css("td bdi"))[12..] == ["003", "a", "w2a", "w2b", "", "٢"]
}
