import test_tabs { BrowserTab, css, open_tab, role }

with test_tabs

fn open_order() -> BrowserTab {
  tab = open_tab("/")
  tab.click(role(:tab, "Reading order"))
  tab
}

fn first_scans_in(tab: BrowserTab, table: Str) -> Text {
  tab.texts(css("{table} td bdi")).filter(text => text.size == 3).first_items(6).join(" ")
}

test "turning or moving a leaf by either of its scans takes the other along" {
  tab = open_order()
  tab.click("Rearrange 004")
  tab.click("Turn it over")
  expect first_scans_in(tab, ".order") == "001 002 004 003 005 006"
  tab.click("Rearrange 004")
  tab.type("Or move it", "006")
  expect tab.is_disabled("Move")
  tab.press("enter")
  tab.click("Move")
  expect first_scans_in(tab, ".order") == "001 002 005 006 004 003"
  tab.click("Rearrange 006")
  tab.type("Or move it", "start")
  tab.click("At the start")
  tab.click("Move")
  expect first_scans_in(tab, ".order") == "005 006 001 002 004 003"
}

test "a leaf that's set aside is listed there, until it's put back" {
  tab = open_order()
  tab.click("Rearrange 002")
  tab.click("Set it aside")
  expect first_scans_in(tab, ".order") == "003 004 005 006 007 008"
  expect first_scans_in(tab, ".aside") == "001 002"
  tab.click("Put back 002")
  expect first_scans_in(tab, ".order") == "001 002 003 004 005 006"
  expect tab.count(css(".aside")) == 0
}
