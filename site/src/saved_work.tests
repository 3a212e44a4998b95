// What the page does with the work that the browser has saved, when it can't be read.
import test_tabs { BrowserTab, css, open_tab, wait }
import ./cataloger { agree, cases, open_list }
import ./notation { scanned }

with test_tabs

const notice = "Your saved work can't be read"

fn saved_in(tab: BrowserTab) -> Text? { tab.stored(:local, "manuscript") }

// Returns the tab, and the text that's left once the last ten characters have been cut off.
fn open_cut_work() -> (BrowserTab, Text) {
  tab = open_list(scanned("1*2 2 4."))
  agree(tab)
  whole = saved_in(tab) else panic("the work was saved")
  cut = Text(whole[..whole.size - 10])
  tab.store(:local, "manuscript", cut)
  tab.reload()
  (tab, cut)
}

test "saved work that can't be read is said to be so, and can be downloaded as it is" {
  (tab, cut) = open_cut_work()
  expect tab.is_visible(notice) and tab.count(css(".cases")) == 0
  tab.click("Download it as it is")
  expect tab.downloads().map(file => file.body.utf8_lossy()) == [cut]
  tab.reload()
  expect tab.is_visible(notice) and saved_in(tab) == cut
}

test "no judgment overwrites it" {
  (tab, cut) = open_cut_work()
  tab.press("y")
  expect saved_in(tab) == cut
}

test "it's only replaced after asking" {
  (tab, cut) = open_cut_work()
  tab.click("Start the sample instead")
  tab.click(css("dialog.confirm button", text: "Cancel"))
  wait(1s)
  tab.click("Check your own list")
  tab.paste("List of scans", scanned("1 3."))
  tab.click("Check 4 scans")
  tab.click(css("dialog.confirm button", text: "Cancel"))
  expect saved_in(tab) == cut
  wait(1s)
  tab.click("Check 4 scans")
  tab.click("Replace it")
  expect tab.is_disabled("Undo")
  tab.reload()
  expect cases(tab) == ["Skipped or lost: between 002 and 003"] and not tab.is_visible(notice)
}

test "the sample can take its place, and is then judged and saved as usual" {
  (tab, _) = open_cut_work()
  tab.click("Start the sample instead")
  tab.click("Replace it")
  wait(1s)
  agree(tab)
  tab.reload()
  expect cases(tab).size == 7
}

test "if another tab puts it right, this one opens it" {
  tab = open_list(scanned("1 3."))
  whole = saved_in(tab) else panic("the work was saved")
  tab.store(:local, "manuscript", "\{")
  expect tab.is_visible(notice) and tab.is_disabled("Undo")
  tab.store(:local, "manuscript", whole)
  expect cases(tab) == ["Skipped or lost: between 002 and 003"]
}

test "a first visit opens on the sample, and saves nothing" {
  tab = open_tab("/")
  expect cases(tab).size == 8 and not tab.is_visible(notice) and saved_in(tab) is none
}

type Damage = cut_short | emptied | name_twice | from_a_later_page
type Deed = save_form | undo | redo | agree | retitle | start_sample | reload

fn damaged(text: Str, damage: Damage) -> Text {
  match damage {
    :cut_short => text[..text.size - 1]
    :emptied => ""
    :name_twice => text.replace(`"002"`, `"001"`)
    :from_a_later_page => text.replace("between_leaves", "under_a_stain")
  }
}

// Does whatever of it the page allows, but never agrees to replace anything.
fn attempt(tab: BrowserTab, deed: Deed) {
  if deed == :save_form and tab.is_visible("Save") { tab.click("Save") }
  if tab.count(css("dialog")) > 0 { tab.press("escape") }
  match deed {
    :agree => tab.press("y")
    :undo => tab.press("ctrl+z")
    :redo => tab.press("ctrl+shift+z")
    :retitle => if tab.is_visible("Title") {
      tab.type("Title", "Adab 71")
      tab.press("enter")
    }
    :save_form => {}
    :start_sample => {
      tab.click("More")
      tab.click("Start the sample afresh")
    }
    :reload => tab.reload()
  }

  wait(1s)
}

// The damage comes from another tab, perhaps while a form is open in this one.
test "however and whenever the saved work is damaged, nothing but agreeing overwrites it" {
  set_time_limit(120s)
  (damage, has_form_open) = (Damage.all[each(0..Damage.all.size)], each(false, true))
  tab = open_list(scanned("1*3 2 4 6."))
  agree(tab)
  if has_form_open {
    tab.click("Correct 005")
    tab.type("Catchword", "other")
  }

  text = damaged(saved_in(tab) else panic("the work was saved"), damage)
  tab.store(:local, "manuscript", text)
  for deed in Deed.all[..] + Deed.all {
    attempt(tab, deed)
    expect saved_in(tab) == text
  }

  expect tab.is_visible(notice)
}

test "a yes only replaces what it was asked about" {
  (tab, cut) = open_cut_work()
  tab.click("Start the sample instead")
  tab.store(:local, "manuscript", cut + "more")
  tab.click("Replace it")
  expect saved_in(tab) == cut + "more"
}

test "and a yes about work that could be read doesn't replace work that can't" {
  tab = open_list(scanned("1 3."))
  tab.click("More")
  tab.click("Start the sample afresh")
  tab.store(:local, "manuscript", "\{")
  tab.click("Replace it")
  expect saved_in(tab) == "\{" and tab.is_visible(notice)
}
