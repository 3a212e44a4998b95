import ./gaps { Finding }
import ./manuscript { Judgment, Manuscript, Ruling }
import ./notation { listed }
import ./review { review }

fn skipped(kind: Kind, from: Str, to: Str) -> Ruling {
  :settled(Finding { gap: Break { kind, from, to }, verdict: :skipped })
}

fn reviewed(notation: Str, rulings: [Ruling]) -> Review {
  judgments = rulings.map(ruling => Judgment { ruling })
  review(Manuscript { title: "", scans: listed(notation), judgments })
}

test "pages are numbered by leaf and by the side that they're read as" {
  lines = reading_order(reviewed("1b 2b:a 2a:b 3a", [:by_hand(:turn("2b"))]))
  expect lines.map(line => "{line.page} {line.scan} {line.remark}") == [
    "1b 1b Not yet judged.",
    "2a 2a Turned over.",
    "2b 2b Turned over.",
    "3a 3a Not yet judged.",
  ]
}

test "rescans are listed in reading order, with the words to look for" {
  rulings = [
    skipped(:no_front, "6b", "6b"),
    skipped(:no_back, "5a", "5a"),
    skipped(:between_leaves, "1b", "4a"),
  ]

  list = rescan_list(reviewed("1a*2 1b 4a 4b 5a*2 7a=p8a 8a=p8b 8b= 6b=", rulings))
  expect list.map(it => [it.what, it.place, it.starts_with, it.leads_to].join("|")) == [
    "Both sides of leaves 2 and 3 of gathering 1|between 1b and 4a|p2a|p4a and so on",
    "One side|the back of 5a|p5b|",
    "One side|the front of 6b||p6b and so on",
  ]
}

test "new scans are inserted where they'll pair up, and never between the sides of a leaf" {
  rulings = [
    Ruling.by_hand(:turn("1b")),
    skipped(:between_leaves, "1b", "3a"),
    skipped(:within_leaf, "3a", "4b"),
    skipped(:no_front, "5b", "5b"),
  ]

  list = rescan_list(reviewed("1b:a 1a:b 3a 4b 5b", rulings))
  expect list.map(it => it.insert_after) == ["1a", "3a", "4b"]
}

test "a guessed gathering doesn't tell the scanner which leaf to fetch" {
  list = rescan_list(reviewed("1a 1b 3a 3b", [skipped(:between_leaves, "1b", "3a")]))
  expect list.map(it => it.what) == ["Any leaf that has no scan"]
}

test "the file has the set-aside scans too, and nothing that a spreadsheet would run" {
  expect reading_order_csv(reviewed("1a 1b==2+2 1b'", [:by_hand(:set_aside("1b'"))])).lines() == [
    "Page,Scan,Opening words,Catchword,Remark",
    "1a,1a,p1a and so on,p1b,",
    `"1b","1b","p1b and so on","'=2+2","Not yet judged."`,
    "set aside,1b',p1b and so on,p2a,By hand.",
  ]
}
