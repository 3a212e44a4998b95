// The one notation in which tests write a list of scans, as in "1*2 2a 3b 4.".
//
//   3        Both scans of leaf 3. Its front opens with "w3a" and has the catchword "w3b", and its
//            back opens with "w3b" and has the catchword "w4a".
//   3a, 3b   Just its front, or just its back.
//   3*2      Sheets is 2, on the first of those scans.
//   3.       The back has no catchword.
//   3b=word  That's its catchword, in place of the right one.
//   3b:a     It's typed as side a.
//   3'       It's scanned again. This only changes its name, in a `wordy` list.
//   x        A color chart.
import ./leaves { Leaf }

// Most scribes wrote a catchword only on the back of each leaf. A typist may then leave out the
// backs' opening words, which makes them bare.
pub type Habit = every_page | backs_only | bare_backs

// Small numbers, for the generated sizes of gatherings.
pub type UpToThree = Int where 1 <= it <= 3
pub type UpToFour = Int where 1 <= it <= 4

// Each page has one opening word, which is weak evidence of a repeat. The scans are named 001, 002
// and so on.
pub fn scanned(notation: Str, habit: Habit = :every_page) -> Text {
  lines = lines_of(notation, habit, more_words: "")
  List.filled_by(lines.size, at => "{(at + 1).zero_pad(3)}|{lines[at].cells}").join("\n")
}

// Each page has several opening words, as in "w3a and so on", so that a copy is found even in a
// full gathering or where no catchword fails. The scans are named for their pages, as in 3a or 3a'.
pub fn wordy(notation: Str, habit: Habit = :every_page) -> Text {
  lines = lines_of(notation, habit, more_words: " and so on")
  lines.map(line => "{line.page}|{line.cells}").join("\n")
}

// `cells` are those from Side to Sheets.
data TypedLine { page: Text, cells: Text }

fn lines_of(notation: Str, habit: Habit, more_words: Str) -> List<TypedLine> {
  notation.words().list().flat_map(token => lines_for(token, habit, more_words))
}

fn lines_for(token: Str, habit: Habit, more_words: Str) -> List<TypedLine> {
  if token == "x" { return [TypedLine { page: "x", cells: "x|Color chart||" }] }
  (marked, own_catchword) = token.cut('=')
  (labeled, sheets) = marked.replace(".", "").cut('*')
  (named, typed_side) = labeled.cut(':')
  pages = named.cut('\'').0
  leaf = pages.replace("a", "").replace("b", "").to_int() else panic("a leaf has a number")
  var lines = List<TypedLine>()
  for side in ["a", "b"] {
    if pages != "{leaf}" and not pages.ends_with(side) { continue }
    right_catchword = match side {
      "a" if habit == :every_page => "w{leaf}b"
      "b" if not marked.has('.') => "w{leaf + 1}a"
      else => ""
    }

    opening = if side == "b" and habit == :bare_backs { "" } else { "w{leaf}{side}{more_words}" }
    mark = if lines.is_empty() { sheets else "" } else { "" }
    lines.push(TypedLine {
      page: "{leaf}{side}{named[pages.size..]}",
      cells: "{typed_side else side}|{opening}|{own_catchword else right_catchword[..]}|{mark}",
    })
  }

  lines
}

// A `scanned` list with no words but those that open its sides a.
pub fn fronts_only(notation: Str) -> Text {
  scanned(notation, :bare_backs)
    .lines()
    .map(line => {
      [name, side, opening, _, sheets] = line.split('|').list() else panic("it has five cells")
      "{name}|{side}|{opening}||{sheets}"
    })
    .join("\n")
}

// Adds a Folio cell to the sides a of a `scanned` list, in turn. A "-" leaves one blank.
pub fn with_folios(list: Str, folios: Str) -> Text {
  var cells = folios.replace("-", "").split(' ').list().reversed(), lines = List<Text>()
  for line in list.lines() {
    lines.push(if line.contains("|a|") { "{line}|{cells.pop() else ""}" } else { Text(line) })
  }

  lines.join("\n")
}

// The same list, in which each side a has its own leaf's number.
pub fn numbered(list: Str) -> Text {
  fronts = list.lines().filter(line => line.contains("|a|"))
  with_folios(list, fronts.map(line => Text(line.cut('w').1?.cut('a').0 else "")).join(" "))
}

// The same list, as if the book had been numbered just as it was scanned.
pub fn numbered_as_scanned(list: Str) -> Text {
  with_folios(list, List.filled_by(list.lines().size, at => "{at + 1}").join(" "))
}

// Spells the word that opens a page, such as "w2a", with a hamza there but not in its catchword.
pub fn misspelled(list: Str, word: Str) -> Text {
  list.replace("a|{word}|", "a|إلى|").replace("|{word}|", "|الى|")
}

// Writes some leaves as in "1a 1b | 2a".
pub fn written(leaves: [Leaf]) -> Text {
  leaves.map(leaf => leaf.pages().map(page => page.scan.name).join(" ")).join(" | ")
}
