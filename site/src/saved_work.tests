// What the page does with the work that the browser has saved, when it can't be read.
import test_tabs { BrowserTab, css, open_tab, role, wait }
import ./cataloger { agree, cases, open_list }
import ./notation { scanned }

with test_tabs

const notice = "Your saved work can't be read"

fn saved_in(tab: BrowserTab) -> Text? { tab.stored(:local, "manuscript") }

// Returns the tab, and the text that's left once the last ten characters have been cut off.
fn open_cut_work() -> (BrowserTab, Text) {
  tab = open_list(scanned("1*2 2 4."))
  agree(tab)
  whole = saved_in(tab) else panic("the work was saved")
  cut = Text(whole[..whole.size - 10])
  tab.store(:local, "manuscript", cut)
  tab.reload()
  (tab, cut)
}

test "saved work that can't be read is said to be so, and can be downloaded as it is" {
  (tab, cut) = open_cut_work()
  expect tab.is_visible(notice) and tab.count(css(".cases")) == 0
  tab.click("Download it as it is")
  expect tab.downloads().map(file => file.body.utf8_lossy()) == [cut]
  tab.reload()
  expect tab.is_visible(notice) and saved_in(tab) == cut
}

test "no judgment overwrites it" {
  (tab, cut) = open_cut_work()
  tab.press("y")
  expect saved_in(tab) == cut
}

test "it's only replaced after asking" {
  (tab, cut) = open_cut_work()
  tab.click("Start the sample instead")
  tab.click(css("dialog.confirm button", text: "Cancel"))
  wait(1s)
  tab.click("Check your own list")
  tab.paste("List of scans", scanned("1 3."))
  tab.click("Check 4 scans")
  tab.click(css("dialog.confirm button", text: "Cancel"))
  expect saved_in(tab) == cut
  wait(1s)
  tab.click("Check 4 scans")
  tab.click("Replace it")
  expect tab.is_disabled("Undo")
  tab.reload()
  expect cases(tab) == ["Skipped or lost: between 002 and 003"] and not tab.is_visible(notice)
}

test "a first visit opens on the sample, and saves nothing" {
  tab = open_tab("/")
  expect cases(tab).size == 8 and not tab.is_visible(notice) and saved_in(tab) is none
}
