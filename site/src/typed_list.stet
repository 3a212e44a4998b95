// Reads a typed list. Each line has a scan's name, its side, its opening words, its catchword,
// the number of sheets in any gathering that starts there, and any folio number.
import csv
import unicode
import ./scans { Folio, FolioNumber, Mistake, Scan, ScanList, Sheets, Side }

pub data BadLine { number: Int, mistake: Mistake }
pub data TypedList { scans: ScanList, bad_lines: List<BadLine> }

// Lines are read one at a time, so that a mistake in one can't hide the next.
pub fn read_list(text: Str) -> TypedList {
  var scans = ScanList(), bad_lines = List<BadLine>(), heading = List<Text>()
  for index, line in text.replace("\r\n", "\n").replace("\r", "\n").lines() {
    {
      cells = cells_of(line)
      is_first = scans.all.is_empty() and bad_lines.is_empty() and heading.is_empty()
      if is_first and is_heading(cells) { heading = copy cells }

      // Lists that were pasted one after another may each have the heading.
      if cells.is_empty() or cells == heading { continue }
      scans.insert(scans.all.size, read_scan(cells))
    } catch mistake {
      bad_lines.push(BadLine { number: index + 1, mistake })
    }
  }

  TypedList { scans, bad_lines }
}

// Returns a line's cells, without the empty ones at its end.
fn cells_of(line: Str) -> List<Text> {
  separator = separator_of(line)
  leniency = csv.Leniency { quotes: :allow_bare, trim_around_quotes: true }
  rows = csv.rows(csv.repair(line, separator, leniency), separator) catch _ {
    fail Mistake.stray_quote
  }

  var cells = rows.flatten()
  while cells.last() is some(last) and unicode.trim(last).is_empty() { _ = cells.pop() }

  cells
}

// A tab is never part of a cell. Otherwise the separator is whichever ends the scan's name.
fn separator_of(line: Str) -> csv.Separator {
  if line.has('\t') { return '\t' }
  match line.bytes.first_where(byte => byte is '|' | ';' | ',') {
    some('|') => '|'
    some(';') => ';'
    else => ','
  }
}

// The Arabic word also means "the front", so a line that starts with a scan's number is a scan.
fn is_heading(cells: [Text]) -> Bool {
  cell_at(cells, 1).lower_ascii() is "side" | "الوجه"
    and not cells[0].char_list().any(unicode.is_digit)
}

pub fn read_scan(cells: [Text]) -> Scan {
  if cells.size < 2 { fail Mistake.too_few_cells }
  if cells.size > 6 { fail Mistake.too_many_cells }
  name = cell_at(cells, 0)
  if name.is_empty() { fail Mistake.no_name }
  side = read_side(cell_at(cells, 1))
  if side == :neither and [3, 4, 5].any(at => not cell_at(cells, at).is_empty()) {
    fail Mistake.not_a_page
  }

  Scan {
    name,
    side,
    opening: cell_at(cells, 2),
    catchword: cell_at(cells, 3),
    sheets: read_sheets(cell_at(cells, 4)),
    folio: read_folio(cell_at(cells, 5)),
  }
}

fn cell_at(cells: [Text], index: Int) -> Text {
  cell = cells.get(index) else return ""
  unicode.trim(cell)
}

fn read_side(cell: Str) -> Side {
  match cell.lower_ascii() {
    "a" | "r" | "recto" | "أ" | "ا" | "و" | "وجه" => :recto
    "b" | "v" | "verso" | "ب" | "ظ" | "ظهر" => :verso
    "x" => :neither
    else => fail Mistake.unknown_side(cell)
  }
}

fn read_sheets(cell: Str) -> Sheets? {
  if cell.is_empty() { return none }
  number = read_number(cell) else fail Mistake.unknown_sheets(cell)
  some(Sheets.of(number) else fail Mistake.unknown_sheets(cell))
}

fn read_folio(cell: Str) -> Folio? {
  if cell.is_empty() { return none }
  number = read_number(cell) else fail Mistake.unknown_folio(cell)
  Folio { number: FolioNumber.of(number) else fail Mistake.unknown_folio(cell), typed: cell }
}

// The digits may be of any script, such as ٥.
fn read_number(cell: Str) -> Int? {
  var digits = ""
  for c in cell.chars { digits.add("{try unicode.digit_value(c)}") }

  digits.to_int()
}
