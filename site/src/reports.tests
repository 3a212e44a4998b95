import random
import ./advice { reviewed }
import ./breaks { find_breaks }
import ./gaps { Finding }
import ./likely_books { Typist, manuscript_of, sound_book, true_page }
import ./manuscript { Ruling }
import ./notation { Habit, wordy }
import ./review { review }
import ./words { Key, compare }

fn skipped(kind: Kind, from: Str, to: Str) -> Ruling {
  :settled(Finding { gap: Break { kind, from, to }, verdict: :skipped })
}

test "pages are numbered by leaf and by the side that they're read as" {
  lines = reading_order(reviewed(wordy("1b 2b:a 2a:b 3a"), [:by_hand(:turn("2b"))]))
  expect lines.map(line => "{line.page} {line.scan} {line.remark}") == [
    "1b 1b Not yet judged.",
    "2a 2a Turned over.",
    "2b 2b Turned over.",
    "3a 3a Not yet judged.",
  ]
}

test "rescans are listed in reading order, with the words to look for" {
  rulings = [
    skipped(:no_front, "6b", "6b"),
    skipped(:no_back, "5a", "5a"),
    skipped(:between_leaves, "1b", "4a"),
  ]

  list = rescan_list(reviewed(wordy("1*2 4 5a*2 7a=w8a 8a=w8b 8b. 6b."), rulings))
  expect list.map(it => [it.what, it.place, it.starts_with, it.leads_to].join("|")) == [
    "Both sides of leaves 2 and 3 of gathering 1|between 1b and 4a|w2a|w4a and so on",
    "One side|the back of 5a|w5b|",
    "One side|the front of 6b||w6b and so on",
  ]
}

test "new scans are inserted where they'll pair up, and never between the sides of a leaf" {
  rulings = [
    Ruling.by_hand(:turn("1b")),
    skipped(:between_leaves, "1b", "3a"),
    skipped(:within_leaf, "3a", "4b"),
    skipped(:no_front, "5b", "5b"),
  ]

  list = rescan_list(reviewed(wordy("1b:a 1a:b 3a 4b 5b"), rulings))
  expect list.map(it => it.insert_after) == ["1a", "3a", "4b"]
}

test "a guessed gathering doesn't tell the scanner which leaf to fetch" {
  list = rescan_list(reviewed(wordy("1 3"), [skipped(:between_leaves, "1b", "3a")]))
  expect list.map(it => it.what) == ["Any leaf that has no scan"]
}

test "the file has the set-aside scans too, and nothing that a spreadsheet would run" {
  expect reading_order_csv(reviewed(wordy("1a 1b==2+2 1b'"), [:by_hand(:set_aside("1b'"))])).lines()
    == [
      "Page,Scan,Opening words,Catchword,Remark,Folio",
      "1a,1a,w1a and so on,w1b,,",
      `"1b","1b","w1b and so on","'=2+2","Not yet judged.",""`,
      "set aside,1b',w1b and so on,w2a,By hand.,",
    ]
}

test "a gap in a leaf is listed before the gap after it, whichever was judged first" {
  rulings = [skipped(:between_leaves, "2b", "4a"), skipped(:within_leaf, "1a", "2b")]
  list = rescan_list(reviewed(wordy("1a 2b 4."), rulings))
  expect list.map(it => it.place) == ["between 1a and 2b", "between 2b and 4a"]
}

// This reads each entry as the operator would, and fetches the real pages that lie in its place.
test "scanning what each entry asks for, and inserting it where it says, empties the list" (
  seed: u32,
  habit: Habit,
) {
  var rng = random.new(seed)
  pages = sound_book(edit rng, Typist { habit })
  whole = manuscript_of(pages).scans.all
  var manuscript = manuscript_of(pages)
  for leaf in reverse 1..whole.size / 2 - 1 {
    if not rng.chance(0.3) { continue }
    for _ in 0..2 { manuscript.scans.remove(2 * leaf) }
  }

  gaps = find_breaks(review(manuscript).book.reading).filter(it => it.kind == :between_leaves)
  for gap in rng.sample(gaps, gaps.size) {
    manuscript.judgments.push(Judgment {
      ruling: skipped(gap.kind, gap.from, gap.to),
      note: gap.to,
    })
  }

  entries = rescan_list(review(manuscript))
  expect entries.map(entry => entry.note) == gaps.map(gap => gap.to)
  for entry in entries {
    ["between", from, "and", to] = entry.place.words().list() else panic("it names two scans")
    (first, next) = (true_page(pages, from).number + 1, true_page(pages, to).number)
    expect entry.note == to and entry.insert_after == from
    expect compare(Key(entry.starts_with), Key(whole[first].opening)) == :agrees
    expect compare(Key(whole[next - 1].catchword), Key(entry.leads_to)) == :agrees
    at = manuscript.scans.position_of(from) else panic("it's in the list")
    for scan in reverse whole[first..next] { manuscript.scans.insert(at + 1, scan) }
  }

  expect rescan_list(review(manuscript)) == []
}
