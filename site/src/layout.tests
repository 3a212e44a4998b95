import ./advice { book_of, scans_in }
import ./book { Book }
import ./breaks { find_breaks }
import ./notation { UpToFour, wordy }

// Every failing catchword is taken for a gap, whatever its spelling, except on the last page.
pub fn gathered(book: Book) -> List<Gathering> {
  breaks = find_breaks(book.reading)
  gaps = Set.of(breaks.filter(it => it.from != it.to))
  gather(Assessment { book, judgments: [], breaks, gaps, excused: [] })
}

// A missing leaf is drawn as "?", or as "!" if no catchword shows it, and an unused one as ".".
fn sketched(notation: Str) -> List<Text> {
  gathered(book_of(wordy(notation))).map(gathering => {
    "{gathering.basis.name}: {gathering.slots.map(slot => sketch_of(slot)).join(" ")}"
  })
}

fn sketch_of(slot: Slot) -> Text {
  match slot {
    :scanned(front, back) => front else "/{back else ""}"
    :missing(gap) => if gap.kind == :short_gathering { "!" } else { "?" }
    :unused => "."
  }
}

test "each mark starts a gathering, and the last may end early" {
  expect sketched("") == []
  expect sketched("1*1 2 3*2 4 5") == ["counted: 1a 2a", "counted: 3a 4a 5a ."]
}

test "a shortfall goes to the gap, however large it is" {
  expect sketched("1*3 3 4 5 6 7*1 8")[0] == "counted: 1a ? 3a 4a 5a 6a"
  expect sketched("1*3 5 6 7*1 8")[0] == "counted: 1a ? ? ? 5a 6a"
}

test "whole sheets are preferred to single leaves" {
  expect sketched("1*4 4 5 7 8 9*1")[0] == "counted: 1a ? ? 4a 5a ? 7a 8a"
  expect sketched("1*4 2 4 5 8 9*1")[0] == "counted: 1a 2a ? 4a 5a ? ? 8a"
  expect sketched("1*1 2 4*2 5 7*1 8") == ["counted: 1a 2a", "counted: ? 4a 5a ?", "counted: 7a 8a"]

  expect sketched("2*2 3 5*1 6")[0] == "counted: ! 2a 3a ?"
}

test "a gap between gatherings goes to the one that's short" {
  expect sketched("1*2 2 3 5*1 6") == ["counted: 1a 2a 3a ?", "counted: 5a 6a"]
  expect sketched("1*1 2 4*2 5") == ["counted: 1a 2a", "counted: ? 4a 5a ."]
  expect sketched("1*1 2 5*1 6") == ["counted: 1a 2a", "counted: 5a 6a"]
}

test "two scans with a gap between them are halves of two leaves, if there's room" {
  expect sketched("1*2 2a 3b 4") == ["counted: 1a 2a /3b 4a"]
  expect sketched("1*1 2a=slip 2b") == ["counted: 1a 2a"]
}

test "a mark on a side b parts it from the side a before, unless the leaves add up without that" {
  expect sketched("1*1 2a 3b*1 4") == ["counted: 1a 2a", "counted: /3b 4a"]
  expect sketched("2a 3b*1 4") == ["assumed: 2a .", "counted: /3b 4a"]
  expect sketched("1*1 2 3a=slip 3b*1 4") == ["counted: 1a 2a", "counted: 3a 4a"]
  expect sketched("1*1 3a 3b*1 4") == ["counted: 1a ?", "counted: 3a 4a"]
}

test "a gathering can be short with no catchword to show where" {
  expect sketched("1*1 2 3*1. 5*1")[1] == "counted: 3a !"
}

test "gatherings that aren't marked, or don't add up, are said to be so" {
  expect sketched("1 2 4") == ["assumed: 1a 2a ? 4a . . . . . ."]
  expect sketched("1*1 2 3 5 6") == ["assumed: 1a 2a", "assumed: 3a ?", "assumed: 5a 6a"]
  expect sketched("1*1 2 3 4*1") == ["overfull: 1a 2a 3a", "counted: 4a ."]
}

test "every scan gets one slot, in order, and every sheet has both halves" (
  steps: List<(UpToFour, UpToFour?, Bool)>,
) {
  var notation = "", number = 0
  for (step, sheets, skips_opening) in steps {
    number += step
    notation.add("{number}a*{sheets.map(it => "{it}") else ""} ")
    number += Int(skips_opening)
    notation.add("{number}b ")
  }

  var names = List<Text>()
  for gathering in gathered(book_of(wordy(notation))) {
    expect (gathering.slots.size == 2 * gathering.sheets) == (gathering.basis != :overfull)
    for slot in gathering.slots {
      if slot is :scanned(front, back) { names.append([front, back].filter_map(it => it)) }
    }
  }

  expect names == scans_in(wordy(notation)).all.map(scan => scan.name)
}
