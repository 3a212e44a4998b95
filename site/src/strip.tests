import test_tabs { BrowserTab, css, open_tab }

with test_tabs

fn within(tab: BrowserTab, strip: Str, selector: Str) -> List<Text> {
  tab.texts(css("[aria-label='{strip}'] {selector}"))
}

test "a gap is shown with the catchword that fails and the word that it meets" {
  tab = open_tab("/")
  expect within(tab, "As it stands", ".name bdi") == ["003", "004", "005", "006"]
  expect within(tab, "As it stands", ".word.differs") == ["فَلَمَّا", "ثُمَّ"]
  expect tab.attribute(css(".pages"), "dir") == "rtl"
}

test "words agree whatever their vowel marks, and are shown as they were typed" {
  tab = open_tab("/")
  tab.click(css("#case-7"))
  expect within(tab, "As it stands", ".word.agrees") == ["بطة", "بطّة", "السلحفاة", "السلحفاة"]
}

test "a misplaced leaf is shown where it is, and where every catchword would agree" {
  tab = open_tab("/")
  tab.click(css("#case-5"))
  expect within(tab, "As it stands", ".name bdi") == ["032", "033", "034", "035", "038", "039"]
  expect within(tab, "As it stands", ".joint.differs").size == 3
  expect within(tab, "As proposed", ".name bdi") == ["032", "035", "038", "033", "034", "039"]
  expect within(tab, "As proposed", ".joint.agrees").size == 4
  expect within(tab, "As proposed", ".subject bdi") == ["033", "034"]
}

test "a reversed leaf's scans change sides" {
  tab = open_tab("/")
  tab.click(css("#case-3"))
  expect within(tab, "As it stands", ".recto bdi") == ["021", "023"]
  expect within(tab, "As proposed", ".recto bdi") == ["022", "023"]
}

test "a repeat is shown beside the scans that it repeats" {
  tab = open_tab("/")
  tab.click(css("#case-1"))
  expect within(tab, "As it stands", ".name bdi") == ["009", "010", "011", "012", "013"]
  expect within(tab, "As proposed", ".name bdi") == ["009", "010", "013"]
}
