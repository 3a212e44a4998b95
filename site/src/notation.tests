// A short way for tests to write a list of scans.
//
// "3a" is the front of the third leaf of a book whose every page has the right catchword, and "3a'"
// is a second scan of it. "3b:a" is the back of that leaf, typed as side a. "3a*4" starts a
// gathering of four sheets. "3a=word" has that word as its catchword.
import ./leaves { Leaf }
import ./scans { ScanList }
import ./typed_list { read_list }

// Most scribes wrote a catchword only on the back of each leaf. A typist may then leave out the
// backs' opening words, which makes them bare.
pub type Habit = every_page | backs_only | bare_backs

pub fn typed(notation: Str, habit: Habit = :every_page) -> Text {
  notation.words().list().map(token => line_for(token, habit)).join("\n")
}

fn line_for(token: Str, habit: Habit) -> Text {
  (marked, own_catchword) = token.cut('=')
  (labeled, sheets) = marked.cut('*')
  (name, typed_side) = labeled.cut(':')
  page = name.cut('\'').0
  number = page[..page.size - 1].to_int() else panic("a page starts with its leaf's number")
  side = page[page.size - 1..]
  right_catchword = if side == "b" {
    "p{number + 1}a"
  } else if habit == :every_page {
    "p{number}b"
  } else {
    ""
  }

  catchword = own_catchword else right_catchword[..]
  opening = if side == "b" and habit == :bare_backs { "" } else { "p{page} and so on" }
  "{name}|{typed_side else side}|{opening}|{catchword}|{sheets else ""}"
}

pub fn listed(notation: Str, habit: Habit = :every_page) -> ScanList {
  list = read_list(typed(notation, habit))
  if not list.bad_lines.is_empty() { panic("the notation is wrong") }
  list.scans
}

// Lists whole leaves by their numbers, as in "1*2 2 4.", where the first starts a gathering and the
// last has no catchword on its back.
pub fn whole(numbers: Str) -> Text {
  numbers.words()
    .list()
    .map(word => {
      (number, sheets) = word.replace(".", "").cut('*')
      "{number}a*{sheets else ""} {number}b{if word.has('.') { "=" } else { "" }}"
    })
    .join(" ")
}

// Types a list as a cataloger would, with its scans named 001, 002 and so on. "3" is both scans of
// the third leaf, and "3a" is just its front, which opens with "w3a". "3*4" starts a gathering of
// four sheets, and "3." has no catchword on its back. "x" is a color chart.
pub fn scanned(notation: Str, habit: Habit = :every_page) -> Text {
  var lines = List<Text>()
  for token in notation.words() {
    if token == "x" {
      lines.push("x|Color chart||")
      continue
    }

    (pages, mark) = token.replace(".", "").cut('*')
    number = pages.replace("a", "").replace("b", "").to_int() else panic("a leaf has a number")
    var sheets: Text = mark else ""
    if not pages.ends_with("b") {
      catchword = if habit == :every_page { "w{number}b" } else { "" }
      lines.push("a|w{number}a|{catchword}|{sheets}")
      sheets = ""
    }

    if not pages.ends_with("a") {
      catchword = if token.has('.') { "" } else { "w{number + 1}a" }
      opening = if habit == :bare_backs { "" } else { "w{number}b" }
      lines.push("b|{opening}|{catchword}|{sheets}")
    }
  }

  List.filled_by(lines.size, at => "{(at + 1).zero_pad(3)}|{lines[at]}").join("\n")
}

// A `scanned` list with no words but those that open its sides a.
pub fn fronts_only(notation: Str) -> Text {
  scanned(notation, :bare_backs)
    .lines()
    .map(line => {
      [name, side, opening, _, sheets] = line.split('|').list() else panic("it has five cells")
      "{name}|{side}|{opening}||{sheets}"
    })
    .join("\n")
}

// Adds a Folio cell to the sides a of a `scanned` list, in turn. A "-" leaves one blank.
pub fn with_folios(list: Str, folios: Str) -> Text {
  var cells = folios.replace("-", "").split(' ').list().reversed(), lines = List<Text>()
  for line in list.lines() {
    lines.push(if line.contains("|a|") { "{line}|{cells.pop() else ""}" } else { Text(line) })
  }

  lines.join("\n")
}

// The same list, in which each side a has its own leaf's number.
pub fn numbered(list: Str) -> Text {
  fronts = list.lines().filter(line => line.contains("|a|"))
  with_folios(list, fronts.map(line => Text(line.cut('w').1?.cut('a').0 else "")).join(" "))
}

// The same list, as if the book had been numbered just as it was scanned.
pub fn numbered_as_scanned(list: Str) -> Text {
  with_folios(list, List.filled_by(list.lines().size, at => "{at + 1}").join(" "))
}

// Spells the word that opens a page, such as "w2a", with a hamza there but not in its catchword.
pub fn misspelled(list: Str, word: Str) -> Text {
  list.replace("a|{word}|", "a|إلى|").replace("|{word}|", "|الى|")
}

// Writes some leaves as in "1a 1b | 2a".
pub fn written(leaves: [Leaf]) -> Text {
  leaves.map(leaf => leaf.pages().map(page => page.scan.name).join(" ")).join(" | ")
}
