// Makes up books like real ones, in which a few common words open many pages and some cells are
// left blank, and scans them with slips.
import random { Rng }
import ./advice { agree_to_all }
import ./focus { pages_of }
import ./manuscript { Manuscript }
import ./notation { Habit }
import ./review { review }
import ./scans { Folio, FolioNumber, Scan, ScanList, Sheets, Side }

// Each word is written bare, and with its vowels.
const common_words: List<(Text, Text)> = [
  ("قال", "قَالَ"), ("ثم", "ثُمَّ"), ("قالت", "قَالَتْ"), ("في", "فِي"),
]

// A page as it was typed. `number` is its place in the real book, from 0. `opens_with` and
// `catchword` are its first word and the next page's, without vowels, or none if left blank.
pub data TruePage { number: Int, opens_with: Text?, catchword: Text?, scan: Scan }

// A `terse` typist often gives just a page's first word, so different pages can look the same.
pub data Typist { habit: Habit, is_terse: Bool = false, leaves_blanks: Bool = false }

// The pages of a sound book, of up to three gatherings.
pub fn sound_book(edit rng: Rng, typist: Typist) -> List<TruePage> {
  var marks = List<Sheets?>()
  for _ in 0..rng.between(1, 3) {
    sheets = Sheets.of(rng.between(2, 3)) else panic("that's a usual size")
    marks.push(sheets)
    marks.grow_by(4 * sheets - 1, none)
  }

  share_common = rng.choice([0.3, 0.6, 1.0]) else 1.0
  words = List.filled_by(marks.size, at => {
    own = ("w{at}", "W{at}")
    if rng.chance(share_common) { rng.choice(common_words) else own } else { own }
  })

  share_blank = if typist.leaves_blanks { 0.15 } else { 0.0 }
  List.filled_by(marks.size, at => {
    side: Side = if at % 2 == 0 { :recto } else { :verso }
    has_opening = (side == :recto or typist.habit != :bare_backs) and not rng.chance(share_blank)
    has_catchword = (side == :verso or typist.habit == :every_page) and not rng.chance(share_blank)
    first = if has_opening { words.get(at) } else { none }
    next = if has_catchword { words.get(at + 1) } else { none }
    rest = if first is none or (typist.is_terse and rng.chance(0.6)) { "" } else { " page{at}" }
    (opening, catchword) = (spelled(edit rng, first) + rest, spelled(edit rng, next))
    TruePage {
      number: at,
      opens_with: first?.0,
      catchword: next?.0,
      scan: Scan { name: "", side, opening, catchword, sheets: marks[at] },
    }
  })
}

fn spelled(edit rng: Rng, word: (Text, Text)?) -> Text {
  (bare, voweled) = word else return ""
  if rng.chance(0.5) { bare } else { voweled }
}

pub type Slip =
  | skipped_leaf
  | skipped_opening
  | skipped_side
  | early_stop
  | repeated_leaf
  | went_back
  | reversed_leaf  // Its scans are typed as sides a and b.
  | back_first     // They're typed as sides b and a.
  | misplaced_leaf
  | late_leaf

pub fn make_slip(edit rng: Rng, edit pages: List<TruePage>, slip: Slip) {
  leaves = pages.size / 2
  if leaves < 2 { return }
  (at, to) = (2 * rng.below(leaves), 2 * rng.below(leaves))
  leaf = pages[at..at + 2].list()
  pages = match slip {
    :skipped_leaf => pages[..at] + pages[at + 2..]
    :skipped_opening => pages[..max(at - 1, 0)] + pages[at + 1..]
    :skipped_side => pages[..at] + leaf[rng.below(2)..][..1] + pages[at + 2..]
    :early_stop => pages[..max(at, 2)].list()
    :repeated_leaf => pages[..to] + leaf + pages[to..]
    :went_back => {
      end = at + rng.between(1, 2)
      pages[..end] + pages[max(end - 2 * rng.between(1, 3), end % 2)..]
    }
    :reversed_leaf =>
      pages[..at] + [on_side(leaf[1], :recto), on_side(leaf[0], :verso)] + pages[at + 2..]
    :back_first => pages[..at] + leaf.reversed() + pages[at + 2..]
    :misplaced_leaf => {
      others = pages[..at] + pages[at + 2..]
      others[..to] + leaf + others[to..]
    }
    :late_leaf => pages[..at] + pages[at + 2..] + leaf
  }
}

fn on_side(page: TruePage, side: Side) -> TruePage {
  TruePage { ..page, scan: Scan { ..page.scan, side } }
}

// A book with up to four slips of any kind.
pub fn spoiled_book(edit rng: Rng, typist: Typist) -> List<TruePage> {
  var pages = sound_book(edit rng, typist)
  for _ in 0..rng.between(1, 4) {
    slip = rng.choice(Slip.all) else panic("there are slips")
    make_slip(edit rng, edit pages, slip)
  }

  pages
}

// Gives a word of its own to each page at which the scans jump, or which they jump over.
pub fn with_rare_words_at_jumps(pages: [TruePage]) -> List<TruePage> {
  var rare = Set.of([0, pages[0].number, pages[pages.size - 1].number + 1])
  for at in 1..pages.size {
    if pages[at].number == pages[at - 1].number + 1 { continue }
    rare.add(pages[at - 1].number + 1)
    rare.add(pages[at].number)
  }

  var changed = pages.list()
  for edit page in changed {
    (own, next) = (page.number, page.number + 1)
    if rare.has(own) and page.opens_with is not none { page.scan.opening = "w{own} page{own}" }
    if rare.has(next) and page.catchword is not none { page.scan.catchword = "w{next}" }
  }

  changed
}

// Which numbers are typed. The first four are the leaves' real ones.
pub type Foliation = on_fronts | on_backs | on_every_scan | sparse | as_scanned | at_random

pub fn write_folios(edit rng: Rng, edit pages: List<TruePage>, foliation: Foliation) {
  for at in 0..pages.size {
    (real, is_front) = (pages[at].number / 2 + 1, pages[at].number % 2 == 0)
    (number, is_typed) = match foliation {
      :on_fronts => (real, is_front)
      :on_backs => (real, not is_front)
      :on_every_scan => (real, true)
      :sparse => (real, is_front and rng.chance(0.4))
      :as_scanned => (at / 2 + 1, at % 2 == 0)
      :at_random => (rng.between(1, 12), rng.chance(0.5))
    }

    pages[at].scan.folio = if is_typed { folio(number) } else { none }
  }
}

pub fn folio(number: Int) -> Folio {
  Folio { number: FolioNumber.of(number) else panic("that's too many leaves"), typed: "{number}" }
}

// Each scan is named by its position in `pages`.
pub fn manuscript_of(pages: [TruePage]) -> Manuscript {
  var scans = ScanList()
  for at, page in pages {
    scans.insert(at, Scan { ..page.scan, name: "{at}" }) catch _ { panic("the names differ") }
  }

  Manuscript { title: "", scans }
}

pub fn true_page(pages: [TruePage], scan: Str) -> read TruePage {
  pages[scan.to_int() else panic("a scan is named by its position")]
}

// The real page that each scan of the reading order shows, by its number.
pub fn real_order(pages: [TruePage], manuscript: Manuscript) -> List<Int> {
  pages_of(review(manuscript).book.reading).map(page => true_page(pages, page.scan.name).number)
}

// Every case is a repeat, and agreeing to them all leaves the `sound` book.
pub fn expect_real_book(pages: [TruePage], sound: [TruePage]) {
  var manuscript = manuscript_of(pages)
  expect agree_to_all(edit manuscript).all(label => label == "Repeated leaf")
  expect real_order(pages, manuscript) == sound.map(page => page.number)
}
