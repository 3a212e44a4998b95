// The list of scans, in the order in which they were made and with their words as they were typed.
import json { Json }

pub const max_sheets = 12
pub const max_folio = 9999

// A cover or a color chart is on `neither` side.
pub table Side | letter: Str | meaning: Str {
  recto        | "a"         | "recto"
  verso        | "b"         | "verso"
  neither      | "x"         | "cover or chart"
}

pub fn Side.other(self) -> Side {
  if self == :recto { :verso } else { :recto }
}

// How many folded sheets a gathering is made of.
pub type Sheets = Int where 1 <= it <= max_sheets

pub type FolioNumber = Int where 1 <= it <= max_folio

// The number that's written on a leaf. It's shown as it was `typed`, in any script's digits.
pub data Folio { number: FolioNumber, typed: Text }

// `sheets` is given on the first scan of a gathering. For a cover or a chart, `opening` is just a
// description.
pub data Scan {
  name: Text,
  side: Side,
  opening: Text,
  catchword: Text,
  sheets: Sheets? = none,
  folio: Folio? = none,
}

pub Scan is Json

pub fn Scan.is_page(self) -> Bool { @side != :neither }

pub fn Scan.folio_cell(self) -> Text { @folio?.typed else "" }

// Everything else refers to a scan by its name, so no two scans may share one.
pub type ScanList { pub readonly all: List<Scan> }
  // allow(slow-guard): even the thickest volume has only a couple of thousand scans.
  claim every later in 0..@all.size {
    every earlier in 0..later { @all[earlier].name != @all[later].name }
  }

pub ScanList is Json

// A scan's name, once the one that was called `from` is called `to`.
pub fn renamed(name: Str, from: Str, to: Str) -> Text {
  if name == from { to } else { name }
}

pub type Mistake =
  | no_name
  | name_taken(Text)
  | gone(Text)
  | changed(Text)
  | unknown_side(Text)
  | unknown_sheets(Text)
  | unknown_folio(Text)
  | not_a_page
  | too_few_cells
  | too_many_cells
  | stray_quote

pub fn Mistake.message(self) -> Text {
  match self {
    :no_name => "The scan needs a name or a number."
    :name_taken(name) => "There's already a scan called {name}."
    :gone(name) => "{name} is no longer in the list."
    :changed(name) => "{name} has been changed in another tab."
    :unknown_side(side) => "The side has to be a, b or x, not “{side}”."
    :unknown_sheets(sheets) => "A gathering has from 1 to {max_sheets} sheets, not “{sheets}”."
    :unknown_folio(folio) => "A folio is a whole number from 1 to {max_folio}, not “{folio}”."
    :not_a_page => "A cover or a chart, with the side x, can't have a catchword, sheets or a folio."
    :too_few_cells => "A line needs at least a scan and its side."
    :too_many_cells => "There are more than six cells. Put quotes around any that has a comma."
    :stray_quote => "A quotation mark is left open, or has words after it."
  }
}

pub fn ScanList.new() -> ScanList { ScanList { all: [] } }

pub fn ScanList.pages(self) -> List<Scan> { @all.filter(scan => scan.is_page()) }

// Whether that's the name of a cover or a chart.
pub spec fn ScanList.has_cover(self, name: Text) -> Bool {
  any scan in @all { scan.side == :neither and scan.name == name }
}

// The last of the covers and charts that were scanned before any page.
pub fn ScanList.last_before_pages(self) -> Text? {
  count = @all.find_where(scan => scan.is_page()) else @all.size
  @all[..count].last()?.name
}

pub fn ScanList.position_of(self, name: Str) -> Size? { @all.find_where(scan => scan.name == name) }

pub fn ScanList.insert(edit self, at: Size, scan: Scan) {
  require at <= @all.size
  claim fails == (old @all).any(other => other.name == scan.name)
  claim if fails { identical(self, old self) }
  claim if succeeds { @all == (old @all)[..at] + [scan] + (old @all)[at..] }

  if @position_of(scan.name) is not none { fail Mistake.name_taken(scan.name) }
  @all.insert(at, scan)
}

pub fn ScanList.correct(edit self, at: Size, scan: Scan) {
  require at < @all.size
  claim if fails { identical(self, old self) } else { @all == (old @all).with_item_at(at, scan) }

  if @position_of(scan.name) is some(other) and other != at { fail Mistake.name_taken(scan.name) }
  @all[at] = scan
}

pub fn ScanList.remove(edit self, at: Size) {
  require at < @all.size
  claim @all == (old @all)[..at] + (old @all)[at + 1..]

  _ = @all.remove(at)
}

// Suggests a name for a new scan, by counting on from the last number in another's.
pub fn ScanList.free_name(self, previous: Str) -> Text {
  end = (previous.bytes.find_last_where(byte => byte.is_digit()) else return "") + 1
  start = (previous.bytes[..end].find_last_where(byte => not byte.is_digit()) else -1) + 1
  var number = previous[start..end].to_int() else return ""
  loop {
    number = number.checked_add(1) else return ""
    name = "{previous[..start]}{number.zero_pad(end - start)}{previous[end..]}"
    if @position_of(name) is none { return name }
  }
}
