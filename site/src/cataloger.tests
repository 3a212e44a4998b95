// What a cataloger does on the page and reads from it, for tests that follow one through a job.
import test_tabs { BrowserTab, css, open_tab, role, wait }

// Pastes a list into the page, and has it checked.
pub fn check_list(tab: BrowserTab, list: Str) {
  tab.click("Check your own list")
  tab.paste("List of scans", list)
  tab.click(css("dialog .primary"))
}

pub fn open_list(list: Str) -> BrowserTab {
  tab = open_tab("/")
  check_list(tab, list)
  wait(1s)
  tab
}

// Each case, as in "Skipped leaf: between 004 and 005".
pub fn cases(tab: BrowserTab) -> List<Text> {
  tab.click(role(:tab, "Breaks"))
  (labels, subjects) = (tab.texts(css(".cases strong")), tab.texts(css(".cases small")))
  List.filled_by(labels.size, at => "{labels[at]}: {subjects[at]}")
}

pub fn agree(tab: BrowserTab) {
  tab.click(css(".choices .primary"))
  wait(1s)
}

// Agrees to whichever case is first, until none is left, and returns their labels.
pub fn follow_advice(tab: BrowserTab) -> List<Text> {
  var labels = List<Text>()
  while cases(tab).first() is some(case) {
    labels.push(case.cut(':').0)
    agree(tab)
  }

  labels
}

// The tips of the leaves in the diagrams.
pub fn drawn(tab: BrowserTab) -> Text { tab.texts(css(".diagram .scan")).join(" ") }

// The scans of the reading order.
pub fn order(tab: BrowserTab) -> Text {
  tab.click(role(:tab, "Reading order"))
  tab.texts(css(".order td bdi")).chunks(6).list().map(cells => cells[1]).join(" ")
}

// Each entry of the rescan list, without its note or its folios.
pub fn rescans(tab: BrowserTab) -> List<Text> {
  tab.click(role(:tab, "Rescan list"))
  tab.texts(css("td bdi")).chunks(6).list().map(cells => cells[..4].join("|"))
}

// Where each entry says to open the book.
pub fn rescan_folios(tab: BrowserTab) -> List<Text> {
  tab.click(role(:tab, "Rescan list"))
  tab.texts(css("td bdi")).chunks(6).list().map(cells => cells[5])
}

// Types a scan into the open form, which suggests its side.
pub fn add_scan(tab: BrowserTab, name: Str, opening: Str, catchword: Str, folio: Str = "") {
  tab.type("Scan", name)
  tab.type("Opening words", opening)
  tab.type("Catchword", catchword)
  tab.type("Folio", folio)
  tab.click("Add")
  wait(1s)
}

// The lines of the file that the open screen offers.
pub fn downloaded(tab: BrowserTab) -> List<Text> {
  tab.click("Download")
  file = tab.downloads().last() else panic("nothing was downloaded")
  file.body.utf8_lossy().lines().map(line => Text(line))
}
