import test_tabs { BrowserTab, css, open_tab, role, wait }
import ./cataloger { check_list }
import ./notation { fronts_only, numbered, scanned, wordy }

with test_tabs

fn open_file(tab: BrowserTab, name: Str, contents: [u8]) {
  tab.add_file(name, "text/plain", contents)
  tab.drop_files("List of scans", [name])
  wait(1s)
}

test "a pasted list is checked, and a Latin one is drawn from the left" {
  tab = open_tab("/")
  check_list(tab, wordy("1*2 3 4 5*1 6.", :backs_only))
  expect tab.texts(css(".cases small")) == ["between 1b and 3a"]
  expect tab.attribute(css(".pages"), "dir") == "ltr"
  expect tab.attribute(css(".diagram .leaf:nth-of-type(1) path"), "d") is some(path)
    and path.ends_with("-81 50")
  tab.click("Old loss")
  expect tab.has_text(css(".finished"), "could check 4 of the 9 links")
  expect tab.has_text(css(".finished"), "could be missing unnoticed")
}

test "a new manuscript starts at its first case, with no note left over" {
  tab = open_tab("/")
  tab.type("Note", "about the sample")
  tab.click(css("#case-3"))
  tab.click("More")
  tab.click("Start the sample afresh")
  expect tab.texts(css(".cases [aria-current=true] small")) == ["between 004 and 005"]
  expect tab.value("Note") == ""
}

test "a list with a bad line is refused until it's mended, and isn't lost by canceling" {
  tab = open_tab("/")
  tab.click("Check your own list")
  tab.type("List of scans", "1|a|قال|ثم\n2|c|ثم")
  expect tab.texts(css("dialog li")) == ["Line 2: The side has to be a, b or x, not “c”."]
  expect tab.is_disabled("Check 1 scan")
  expect tab.texts(css(".first-scan bdi")) == ["1", "قال", "ثم"]
  tab.click("Cancel")
  tab.click("Check your own list")
  expect tab.value("List of scans") == "1|a|قال|ثم\n2|c|ثم"
  tab.type("List of scans", "1|a|قال|ثم\n2|b|ثُمَّ")
  tab.click("Check 2 scans")
  expect tab.is_visible("No breaks were found")
}

test "one's own work is only replaced after asking" {
  tab = open_tab("/")
  check_list(tab, wordy("1 3."))
  check_list(tab, wordy("1 4."))
  tab.click(css("dialog.confirm button", text: "Cancel"))
  expect tab.texts(css(".cases small")) == ["between 1b and 3a"]
  wait(1s)
  tab.click("Check 4 scans")
  tab.click("Replace it")
  expect tab.texts(css(".cases small")) == ["between 1b and 4a"]
  tab.click("More")
  tab.click("Start the sample afresh")
  tab.click("Replace it")
  expect tab.count(css(".cases small")) == 8
}

test "work that's saved to a file opens in another browser" {
  tab = open_tab("/")
  tab.type("Title", "Adab 71")
  tab.click("Old loss")
  tab.click("Keep this copy instead")
  tab.click("More")
  tab.click("Save this work to a file")
  file = tab.downloads()[0]
  expect file.name == "Adab 71, work.json"

  other = open_tab("/", browser: "colleague")
  other.click("Check your own list")
  open_file(other, "work.json", file.body)
  expect other.value("Title") == "Adab 71"
  expect other.texts(css(".judged small"))
    == ["between 004 and 005", "put 011–012 after 009–010, and set 009–010 aside"]
}

const first_release: [u8] = embed "first_release.json"

test "work from the first release opens with its judgments, and a declined move stays so" {
  tab = open_tab("/")
  tab.click("Check your own list")
  open_file(tab, "work.json", first_release)
  expect tab.texts(css(".judged strong")) == ["Declined", "Old loss", "Nothing missing"]
  expect tab.texts(css(".cases small")) == ["after 2b"]
}

test "a file's list is shown before it's checked, and a file that's unreadable is refused" {
  tab = open_tab("/")
  tab.click("Check your own list")
  open_file(tab, "old.csv", [0xc7, 0xe1, 0xff])
  expect tab.has_text(role(:alert), "isn't UTF-8")
  open_file(tab, "cut.json", `{"title":"`)
  expect tab.has_text(role(:alert), "damaged")
  open_file(tab, "Adab 9.csv", "\u{feff}1,a,قال\r\n2,b,ثم\r\n")
  expect tab.value("Title or shelfmark") == "Adab 9" and tab.is_visible("Check 2 scans")
}

// Sixty gatherings of five sheets. In every tenth, leaf 3 is skipped and leaves 6 and 7 are
// swapped.
fn thick_volume() -> Text {
  var leaves = List<Text>()
  for gathering in 0..60 {
    order: List<Int> = if gathering % 10 == 0 {
      [2, 4, 5, 7, 6, 8, 9, 10]
    } else {
      [2, 3, 4, 5, 6, 7, 8, 9, 10]
    }

    leaves.push("{gathering * 10 + 1}*5")
    for leaf in order { leaves.push("{gathering * 10 + leaf}") }
  }

  leaves.join(" ") + "."
}

test "a volume of six hundred leaves can be checked" {
  set_time_limit(120s)
  tab = open_tab("/")
  check_list(tab, wordy(thick_volume()))
  each_time: List<Text> = ["Skipped leaf", "Misplaced leaf"]
  expect tab.texts(css(".cases strong")) == each_time.repeat(6)
  for _ in 0..12 { tab.press("y") }

  expect tab.has_text(css(".finished"), "1,187 of the 1,187 links")
}

test "so can one that has numbers and no catchwords" {
  set_time_limit(120s)
  tab = open_tab("/")
  check_list(tab, numbered(fronts_only(thick_volume())))
  (moves, skips): (List<Text>, List<Text>) = (["Misplaced leaf"], ["Skipped leaf"])
  expect tab.texts(css(".cases strong")) == moves.repeat(6) + skips.repeat(6)
  for _ in 0..12 { tab.press("y") }

  expect tab.count(css(".collation .pencil")) == 594
}

test "and one with covers, and a chart after every leaf" {
  set_time_limit(120s)
  tab = open_tab("/")
  check_list(tab, scanned("x {thick_volume().replace(" ", " x ")} x"))
  expect tab.count(css(".cases strong")) == 12
  for _ in 0..12 { tab.press("y") }

  expect tab.has_text(css(".finished"), "1,187 of the 1,187 links")
  tab.click("See the reading order")
  expect tab.texts(css(".tally")) == ["1,783 scans: 1,783 in the reading order, and 0 set aside."]
}

test "an empty manuscript can be typed in, and each of its screens has something to say" {
  tab = open_tab("/")
  check_list(tab, "")
  tab.click(role(:tab, "Reading order"))
  expect tab.is_visible("There are no scans to read.")
  tab.click(role(:tab, "Breaks"))
  tab.click("Type the first scan")
  tab.click("Add")
  tab.click("Close")
  expect tab.texts(css(".cases small")) == ["the back of 001"]
}
