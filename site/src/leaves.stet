// Pages and leaves. It's leaves that are turned, moved and set aside, and never single scans, which
// is what keeps the two sides of a leaf together.
import ./scans { Folio, FolioNumber, Scan, Side }
import ./words { Key, Match, compare }

// A scan, with the keys by which its words are compared. If it has no folio of its own, its
// `number` is that of the scan that it's paired with.
pub type Page {
  pub readonly scan: Scan,
  pub readonly opening: Key,
  pub readonly catchword: Key,
  pub readonly number: FolioNumber?,
}
  claim @opening == Key(@scan.opening) and @catchword == Key(@scan.catchword)
  claim if @scan.folio is some(folio) { @number == folio.number }

pub fn Page.new(scan: Scan) -> Page {
  claim result.scan == scan
  claim result.opening == Key(scan.opening) and result.catchword == Key(scan.catchword)

  Page {
    scan,
    opening: Key(scan.opening),
    catchword: Key(scan.catchword),
    number: scan.folio?.number,
  }
}

// The page, once it's known to be on one leaf with the other.
pub fn Page.paired_with(self, other: Page) -> Page {
  Page { ..self, number: @number else other.number }
}

// An opening that's scanned twice pairs a back with the next leaf's front, so two numbers that were
// both typed on other scans show nothing.
pub fn Page.is_numbered_apart_from(self, other: Page) -> Bool {
  @number is not none
    and other.number is not none
    and @number != other.number
    and (@scan.folio is not none or other.scan.folio is not none)
}

// Whether this page's catchword announces the other page.
pub fn Page.link_to(self, next: Page) -> Match { compare(@catchword, next.opening) }

pub fn Page.leads_to(self, next: Page) -> Bool { @link_to(next) == :agrees }

pub fn Page.is_blank(self) -> Bool { @opening.is_blank() and @catchword.is_blank() }

// Whether a catchword is all that was typed for this page, as it often is for a back.
pub fn Page.is_bare(self) -> Bool { @opening.is_blank() and not @catchword.is_blank() }

// `first` and `second` are in the order of scanning. There's no second if only one side was
// scanned.
pub data Leaf { first: Page, second: Page?, is_turned: Bool = false }

// A leaf goes by the name of its first scan.
pub fn Leaf.name(self) -> Str { @first.scan.name }

pub fn Leaf.has_scan(self, name: Str) -> Bool { @name() == name or @second?.scan.name == name }

// A leaf's number is the first that's typed on its scans.
pub fn Leaf.folio(self) -> Folio? { @first.scan.folio else @second?.scan.folio }

pub fn Leaf.number(self) -> FolioNumber? {
  if @first.scan.folio is some(folio) { folio.number } else { @second?.scan.folio?.number }
}

// Whether that number is on the second of two pages, in the order in which they're read.
pub fn Leaf.is_numbered_on_back(self) -> Bool {
  @second is not none and @number() is not none and (@first.scan.folio is not none) == @is_turned
}

pub fn Leaf.turned(self) -> Leaf { Leaf { ..self, is_turned: not @is_turned } }

// The leaf's pages, in the order in which they're read.
pub fn Leaf.pages(self) -> List<Page> {
  second = @second else return [@first]
  if @is_turned { [second, @first] } else { [@first, second] }
}

// The page that's read first. It's the same as `last_page` if only one side was scanned.
pub fn Leaf.first_page(self) -> read Page {
  if @is_turned and @second is some(second) { second } else { @first }
}

pub fn Leaf.last_page(self) -> read Page {
  if not @is_turned and @second is some(second) { second } else { @first }
}

pub fn Leaf.missing_side(self) -> Side? {
  if @second is not none { return none }
  if @is_turned { @first.scan.side } else { @first.scan.side.other() }
}

// The side that one of `pages` is read as.
pub fn Leaf.side_at(self, index: Int) -> Side {
  if index == 0 and @missing_side() != Side.recto { :recto } else { :verso }
}

// Whether the text runs from the front of this leaf to its back.
pub fn Leaf.inner_link(self) -> Match {
  if @second is none { :unchecked } else { @first_page().link_to(@last_page()) }
}

// Whether the text runs from this leaf to the other. That can't be checked across a missing side.
pub fn Leaf.link_to(self, next: Leaf) -> Match {
  claim if @second is not none and next.second is not none {
    result == compare(@last_page().catchword, next.first_page().opening)
  }

  if @missing_side() == Side.verso or next.missing_side() == Side.recto { return :unchecked }
  @last_page().link_to(next.first_page())
}

// The position of the leaf that has this scan, on either side.
pub fn find_leaf(leaves: [Leaf], scan: Str) -> Size? { leaves.find_where(it => it.has_scan(scan)) }

// The same, for a scan that's known to be there, as one of a break in these leaves is.
pub fn locate_leaf(leaves: [Leaf], scan: Str) -> Size {
  find_leaf(leaves, scan) else panic("no leaf has this scan")
}

// The position of the leaf that goes by this name, as it does in a step.
pub fn find_leaf_named(leaves: [Leaf], name: Str) -> Size? {
  leaves.find_where(it => it.name() == name)
}

pub fn page_named(leaves: [Leaf], name: Str) -> read Page {
  claim result.scan.name == name and has_page(leaves, result)

  for leaf in leaves {
    if leaf.first.scan.name == name { return leaf.first }
    if leaf.second is some(second) and second.scan.name == name { return second }
  }

  panic("no leaf has this scan")
}

// The scans of some leaves, in the order in which they're read. The claims are written in its
// terms.
pub spec fn scans_of(leaves: [Leaf]) -> [Scan] { leaves.flat_map(leaf => sides_of(leaf)) }

pub spec fn sides_of(leaf: Leaf) -> [Scan] {
  second = leaf.second else return [leaf.first.scan]
  if leaf.is_turned { [second.scan, leaf.first.scan] } else { [leaf.first.scan, second.scan] }
}

// The same scans, each with its keys.
pub spec fn pages_in(leaves: [Leaf]) -> [Page] {
  leaves.flat_map(leaf => {
    if leaf.second is none { [leaf.first] } else { [leaf.first_page(), leaf.last_page()] }
  })
}

pub proof fn pages_are_the_scans(leaves: [Leaf]) {
  claim pages_in(leaves).map(page => page.scan) == scans_of(leaves)

  if leaves.size > 0 { pages_are_the_scans(leaves[..leaves.size - 1]) }
}

pub spec fn names_in(leaves: [Leaf]) -> [Text] {
  leaves.flat_map(leaf => sides_of(leaf).map(scan => scan.name))
}

pub proof fn scans_are_named(leaves: [Leaf], at: Int) {
  require 0 <= at < leaves.size
  claim every name: Text {
    if leaves[at].has_scan(name) { names_in(leaves).has(name) }
  }

  prove leaves == leaves[..at] + [leaves[at]] + leaves[at + 1..]
}

pub proof fn names_are_scans(leaves: [Leaf], name: Text) {
  claim if names_in(leaves).has(name) { leaves.any(leaf => leaf.has_scan(name)) }

  if leaves.size > 0 { names_are_scans(leaves[..leaves.size - 1], name) }
}

pub spec fn is_side_of(page: Page, leaf: Leaf) -> Bool { page == leaf.first or page == leaf.second }

pub spec fn has_page(leaves: [Leaf], page: Page) -> Bool {
  any leaf in leaves { is_side_of(page, leaf) }
}
