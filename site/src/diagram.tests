import test_tabs { BrowserTab, css, open_tab }

with test_tabs

fn open_case(position: Int) -> BrowserTab {
  tab = open_tab("/")
  tab.click(css("#case-{position}"))
  tab
}

fn numbers(tab: BrowserTab, leaves: Str) -> List<Text> {
  tab.texts(css(".diagram {leaves} .number"))
}

test "a skipped leaf is drawn in its place, on the sheet that the words name" {
  tab = open_case(0)
  expect tab.texts(css(".diagram .scan")).join(" ")
    == "001 002 003 004 absent 005 006 007 008 009 010 013 014 015 016"
  expect numbers(tab, ".missing.current") == ["3"]
  expect tab.has_text(
    css(".reasoning"),
    "Gathering 1 lacks leaf 3, which would be joined to leaf 6.",
  )

  // The two halves meet at one fold, and the first leaves of an Arabic book are on the right.
  expect tab.attribute(css(".diagram .leaf:nth-of-type(3) path"), "d")
    == "M0 152 C60.75 152 81 121.4 81 50"
  expect tab.attribute(css(".diagram .leaf:nth-of-type(6) path"), "d")
    == "M0 152 C-60.75 152 -81 121.4 -81 50"
}

test "both halves of a lost sheet are drawn, in the color of their verdicts" {
  tab = open_case(4)
  expect tab.texts(css("figcaption")) == ["Gathering 2, of 4 sheets"]
  expect numbers(tab, ".missing.tone-loss") == ["2", "7"]
  expect numbers(tab, ".current") == ["7"]
  tab.click("Skipped: rescan")
  tab.click(css("#case-2"))
  expect numbers(tab, ".missing.tone-rescan") == ["7"]
}

test "a gap that's judged to be no fault is no longer drawn there" {
  tab = open_case(0)
  tab.click("Nothing missing")
  expect tab.texts(css("figcaption")) == ["Gathering 1, of 4 sheets"]
  expect numbers(tab, ".missing.tone-calm") == []
  expect tab.texts(css(".cases small")).last() == "in the gathering from 001 to 016"
}

test "a repair is drawn as it would turn out" {
  tab = open_case(1)
  expect tab.texts(css(".diagram .current .scan")) == ["009", "010"]
  tab.click(css("#case-3"))
  expect tab.texts(css(".diagram .current .scan")) == ["022", "021"]
  tab.click(css("#case-5"))
  expect tab.texts(css(".diagram .current .scan")) == ["033", "034"]
  expect numbers(tab, ".current") == ["5"]
}

test "a skipped opening is drawn as two leaves with one side each" {
  tab = open_case(7)
  expect numbers(tab, ".one_side.current") == ["3", "4"]
  expect tab.texts(css(".diagram .current .scan")) == ["049", "?", "?", "050"]
}

test "a long file name is cut down to its number" {
  expect shortened(some("0042")) == "0042"
  expect shortened(some("dar_1187_0042.tif")) == "…_0042"
  expect shortened(some("dar_1187_0042.jp2")) == "…_0042"
  expect shortened(some("ms1187.0042")) == "….0042"
}
