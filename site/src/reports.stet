// The two things that come out of a review: the reading order and the rescan list.
import csv
import fields
import ./absences { is_placed }
import ./book { no_leaf_has_a_cover }
import ./breaks { Break, Kind }
import ./covers { Cover, covers_at, no_covers_add_nothing, with_covers }
import ./explanation { numbered }
import ./gaps { Verdict, starts_above_one }
import ./leaves { Leaf, Page, find_leaf, has_page, locate_leaf, page_named, scans_of }
import ./manuscript { Judgment, finding_of }
import ./missing_backs { front_without_back }
import ./numbering { course_in, folios_around, folios_before }
import ./review { Review }
import ./scans { Scan, ScanList }
import ./wording { describe_ruling, place_of }

// `page` counts the leaves that were scanned, as in "12b". `leaf` is the name of the scan's leaf. A
// cover or a chart has neither.
pub data Line {
  page: Text,
  scan: Text,
  opening: Text,
  catchword: Text,
  remark: Text,
  folio: Text,
  leaf: Text?,
}

pub Line is fields.Fields

// `folios` says where to open the book, and `insert_after` is the scan that the new ones should
// follow in the typed list. Two gaps in one place differ in their `kind`.
pub data Rescan {
  kind: Text,
  what: Text,
  place: Text,
  starts_with: Text,
  leads_to: Text,
  note: Text,
  folios: Text,
  insert_after: Text?,
}

pub Rescan is fields.Fields

spec fn shows(lines: [Line], scans: [Scan]) -> Bool {
  lines.map(line => (line.scan, line.opening, line.catchword, line.folio))
    == scans.map(scan => (scan.name, scan.opening, scan.catchword, scan.folio_cell()))
}

pub fn reading_order(review: Review) -> List<Line> {
  claim shows(result, with_covers(review.book.reading, review.covers))

  lines_of(review.book.reading, review.covers, remarks_of(review))
}

pub fn set_aside(review: Review) -> List<Line> {
  claim shows(result, scans_of(review.book.set_aside))

  proof no_covers_add_nothing(review.book.set_aside)
  lines_of(review.book.set_aside, [], remarks_of(review))
}

fn lines_of(leaves: [Leaf], covers: [Cover], remarks: Remarks) -> List<Line> {
  claim shows(result, with_covers(leaves, covers))

  var lines = cover_lines(covers, 0)
  for at, leaf in leaves {
    invariant shows(lines, with_covers(leaves[..at], covers))

    lines.push(line_of(leaf.first_page().scan, leaf, "{at + 1}{leaf.side_at(0).letter}", remarks))
    if leaf.second is not none {
      lines.push(line_of(leaf.last_page().scan, leaf, "{at + 1}b", remarks))
    }

    lines.append(cover_lines(covers, at + 1))
  }

  lines
}

fn cover_lines(covers: [Cover], seam: Int) -> List<Line> {
  covers_at(covers, seam).map(scan => Line {
    page: "",
    scan: scan.name,
    opening: scan.opening,
    catchword: scan.catchword,
    remark: "",
    folio: scan.folio_cell(),
    leaf: none,
  })
}

fn line_of(scan: Scan, leaf: Leaf, page: Str, remarks: Remarks) -> Line {
  var said: List<Text> = remarks.get(scan.name) else []
  if leaf.is_turned { said.insert(0, "Turned over.") }
  Line {
    page,
    scan: scan.name,
    opening: scan.opening,
    catchword: scan.catchword,
    remark: said.join(" "),
    folio: scan.folio_cell(),
    leaf: leaf.name(),
  }
}

// What there is to say about each scan, by its name.
type Remarks = Map<Text, List<Text>>

fn remarks_of(review: Review) -> Remarks {
  var remarks = Remarks()
  for judgment in review.in_force {
    note = if judgment.note.is_empty() { "" } else { " ({judgment.note})" }
    if judgment.ruling is :settled(finding) {
      remark = gap_remark(finding.gap.kind, finding.verdict)
      remarks.get_or_insert(finding.gap.from, []).push("{remark}{note}.")
    }

    for step in judgment.ruling.steps() {
      match step {
        :move(first, _, _) => remarks.get_or_insert(first, []).push("Moved here{note}.")
        :set_aside(leaf) => {
          (why, _) = describe_ruling([], judgment.ruling)
          remarks.get_or_insert(leaf, []).push("{why}{note}.")
        }
        :turn(leaf) => if not note.is_empty() {
          remarks.get_or_insert(leaf, []).push(judgment.note)
        }
      }
    }
  }

  for case in review.queue {
    remarks.get_or_insert(case.first.from, []).push("Not yet judged.")
  }

  remarks
}

table gap_remark(kind: Kind, verdict: Verdict) -> Str {
  _                          | :no_fault => "Checked, and nothing is missing"
  :short_gathering           | :lost     => "This gathering has an old loss"
  :short_gathering           | :skipped  => "This gathering has leaves to rescan"
  :long_gathering            | :skipped  => "This gathering is to be rescanned"
  _                          | :lost     => "An old loss follows"
  :no_front or :no_back      | :skipped  => "The other side is to be rescanned"
  :back_first or :seen_twice | :skipped  => "This leaf is to be rescanned"
  _                          | :skipped  => "Pages to rescan follow"
}

// The entry names this gap, has the words that are on either side of it, and puts the new scans
// there. If the gap is after a front that has the next leaf's back, it asks for that front's own.
pub spec fn asks_for(entry: Rescan, review: Review, gap: Break) -> Bool {
  book = review.book
  if front_to_rescan(review, gap) is some(front) {
    return entry.place == "after {front.scan.name}"
      and entry.starts_with == front.scan.catchword
      and entry.insert_after == front.scan.name
  }

  // What a first gathering lacks is looked for before its first number, if that's above 1.
  is_start = starts_above_one(book.reading, review.gatherings, gap)
  has_start = gap.kind is :between_leaves | :jump | :within_leaf | :no_back | :past_the_end
  has_end = gap.kind is :between_leaves | :jump | :within_leaf | :no_front
  entry.place == place_of(gap)
    and (any page: Page {
      has_page(book.reading, page)
        and page.scan.name == gap.from
        and entry.starts_with == if has_start { page.scan.catchword } else { "" }
    })
    and (any page: Page {
      has_page(book.reading, page)
        and page.scan.name == gap.to
        and entry.leads_to == if has_end { page.scan.opening } else { "" }
    })
    and inserts_at(entry.insert_after, book.paired, gap, is_start)
    and (not is_start or any leaf in book.reading {
      leaf.has_scan(gap.from)
        and leaf.folio() is some(folio)
        and entry.folios == "before {folio.typed}"
    })
}

// New scans go between the sides of a leaf only if the gap is there. A missing front goes before
// its leaf, as do the book's first leaves, and anything else goes after it.
spec fn inserts_at(after: Text?, paired: [Leaf], gap: Break, is_start: Bool) -> Bool {
  any at, leaf in paired {
    leaf.has_scan(gap.from) and match (gap.kind, is_start) {
      (:within_leaf, _) => after == leaf.first.scan.name
      (:no_front, _) | (:short_gathering, true) => if at == 0 {
        after is none
      } else {
        after == paired[at - 1].last_page().scan.name
      }
      else => after == leaf.last_page().scan.name
    }
  }
}

spec fn is_entry_for(entry: Rescan, review: Review, judgment: Judgment) -> Bool {
  judgment.ruling is :settled(finding)
    and finding.verdict == :skipped
    and asks_for(entry, review, finding.gap)
    and entry.note == judgment.note
}

// There's one entry for each gap that was judged to be skipped, in reading order.
pub fn rescan_list(review: Review) -> List<Rescan> {
  claim result.size == review.in_force.count(it => finding_of(it)?.verdict == Verdict.skipped)
  claim every judgment in review.in_force {
    if finding_of(judgment)?.verdict == Verdict.skipped {
      any entry in result { is_entry_for(entry, review, judgment) }
    }
  }

  claim every entry in result {
    any judgment in review.in_force { is_entry_for(entry, review, judgment) }
  }

  skipped_gaps(review).map(it => rescan_of(review, it.gap, it.note))
}

// No entry is about a gap at a cover or a chart, or puts its new scans after one.
pub proof fn no_entry_names_a_cover(list: ScanList, review: Review, entry: Rescan, name: Text) {
  require scans_of(review.book.paired) == list.pages() and list.has_cover(name)
  require rescan_list(review).has(entry)
  claim any gap: Break {
    asks_for(entry, review, gap) and gap.from != name and gap.to != name
  }

  claim entry.insert_after != name

  no_leaf_has_a_cover(list, review.book, name)
}

data Skipped { gap: Break, note: Text }

spec fn is_verdict_of(judgment: Judgment, skipped: Skipped) -> Bool {
  judgment.ruling is :settled(finding)
    and finding.verdict == :skipped
    and skipped.gap == finding.gap
    and skipped.note == judgment.note
}

fn skipped_gaps(review: Review) -> List<Skipped> {
  claim result.size == review.in_force.count(it => finding_of(it)?.verdict == Verdict.skipped)
  claim every it in result {
    any judgment in review.in_force { is_verdict_of(judgment, it) }
  }

  claim every judgment in review.in_force {
    if finding_of(judgment)?.verdict == Verdict.skipped {
      any it in result { is_verdict_of(judgment, it) }
    }
  }

  var found = List<Skipped>()
  for judgment in review.in_force {
    if judgment.ruling is :settled(finding) and finding.verdict == :skipped {
      found.push(Skipped { gap: finding.gap, note: judgment.note })
    }
  }

  found.sorted_by(it => rank_in_order(review.book.reading, it.gap))
}

// A gap in a leaf comes before one that follows that leaf.
fn rank_in_order(leaves: [Leaf], gap: Break) -> (Int, Bool) {
  at = find_leaf(leaves, gap.from) else 0
  (at, gap.kind.extent() == :seam)
}

fn rescan_of(review: Review, gap: Break, note: Str) -> Rescan {
  claim asks_for(result, review, gap) and result.note == note

  leaves = review.book.reading
  is_start = starts_above_one(leaves, review.gatherings, gap)
  folios = if is_start { folios_before(leaves, gap) } else { folios_around(leaves, gap) }
  if front_to_rescan(review, gap)?.scan is some(front) {
    return Rescan {
      kind: gap.kind.name,
      what: "The back of {front.name}",
      place: "after {front.name}",
      starts_with: front.catchword,
      leads_to: "",
      note,
      folios,
      insert_after: front.name,
    }
  }

  (before, after) = (page_named(leaves, gap.from).scan, page_named(leaves, gap.to).scan)
  Rescan {
    kind: gap.kind.name,
    what: wanted(review, gap),
    place: place_of(gap),
    starts_with: if gap.kind.breaks_off() { before.catchword } else { "" },
    leads_to: if gap.kind.resumes() { after.opening } else { "" },
    note,
    folios,
    insert_after: place_in_list(review.book.paired, gap, is_start),
  }
}

// A gap inside a leaf asks for the front's own back anyway. New scans go into the order as it
// stands, so an entry goes by its numbers, and not by those of any order that's proposed.
fn front_to_rescan(review: Review, gap: Break) -> read Page? {
  if gap.kind != :between_leaves { return none }
  leaves = review.book.reading
  front_without_back(leaves, review.gatherings, gap, course_in(leaves, gap))
}

// A new leaf goes after both scans of the leaf before it, even if that one has been turned over.
fn place_in_list(paired: [Leaf], gap: Break, is_start: Bool) -> Text? {
  at = locate_leaf(paired, gap.from)
  match (gap.kind, is_start) {
    (:within_leaf, _) => paired[at].name()
    (:no_front, _) | (:short_gathering, true) => paired.get(at - 1)?.last_page().scan.name
    else => paired[at].last_page().scan.name
  }
}

fn wanted(review: Review, gap: Break) -> Text {
  match gap.kind {
    :within_leaf => "The back of {gap.from}, the front of {gap.to}, and anything between"
    :no_front | :no_back => "One side"
    :back_first | :seen_twice | :out_of_order => "Both sides of the leaf"
    :long_gathering => "The whole gathering"
    :short_gathering => "Any leaf that has no scan"
    :between_leaves | :jump | :past_the_end => {
      places = review.gatherings.filter_map(gathering => {
        slots = gathering.slots_missing_at(gap)
        if slots.is_empty() or gathering.basis != :counted { return none }
        some("{numbered(slots)} of gathering {gathering.number}")
      })

      if places.is_empty() or not is_placed(review.gatherings, review.book.reading, gap) {
        "Any leaf that has no scan"
      } else {
        "Both sides of {places.join(", and ")}"
      }
    }
  }
}

// Excel only reads Arabic from a CSV file that starts with this.
const byte_order_mark = "\u{feff}"

// The set-aside scans come last, so that the one file accounts for every scan.
pub fn reading_order_csv(review: Review) -> Text {
  var sheet = csv.Writer.for_people(',')
  sheet.write_row(["Page", "Scan", "Opening words", "Catchword", "Remark", "Folio"])
  for line in reading_order(review) {
    sheet.write_row([line.page, line.scan, line.opening, line.catchword, line.remark, line.folio])
  }

  for line in set_aside(review) {
    sheet.write_row(["set aside", line.scan, line.opening, line.catchword, line.remark, line.folio])
  }

  byte_order_mark + sheet.take_text()
}

pub fn rescan_list_csv(review: Review) -> Text {
  var sheet = csv.Writer.for_people(',')
  sheet.write_row([
    "Scan again",
    "Where",
    "It should start with",
    "It should lead to",
    "Note",
    "Folios",
  ])
  for it in rescan_list(review) {
    sheet.write_row([it.what, it.place, it.starts_with, it.leads_to, it.note, it.folios])
  }

  byte_order_mark + sheet.take_text()
}
