// Pairs scans into leaves. From here on it's leaves that are turned, moved and set aside, and never
// single scans, which is what keeps the two sides of a leaf together.
import ./scans { Folio, FolioNumber, Scan, Side }
import ./words { Key, Match, compare }

// A scan, with the keys by which its words are compared. If it has no folio of its own, its
// `number` is that of the scan that it's paired with.
pub type Page {
  pub readonly scan: Scan,
  pub readonly opening: Key,
  pub readonly catchword: Key,
  pub readonly number: FolioNumber?,
}
  claim @opening == Key(@scan.opening) and @catchword == Key(@scan.catchword)
  claim if @scan.folio is some(folio) { @number == folio.number }

pub fn Page.new(scan: Scan) -> Page {
  claim result.scan == scan
  claim result.opening == Key(scan.opening) and result.catchword == Key(scan.catchword)

  Page {
    scan,
    opening: Key(scan.opening),
    catchword: Key(scan.catchword),
    number: scan.folio?.number,
  }
}

fn Page.paired_with(self, other: Page) -> Page {
  Page { ..self, number: @number else other.number }
}

// An opening that's scanned twice pairs a back with the next leaf's front, so two numbers that were
// both typed on other scans show nothing.
pub fn Page.is_numbered_apart_from(self, other: Page) -> Bool {
  @number is not none
    and other.number is not none
    and @number != other.number
    and (@scan.folio is not none or other.scan.folio is not none)
}

// Whether this page's catchword announces the other page.
pub fn Page.link_to(self, next: Page) -> Match { compare(@catchword, next.opening) }

pub fn Page.leads_to(self, next: Page) -> Bool { @link_to(next) == :agrees }

pub fn Page.is_blank(self) -> Bool { @opening.is_blank() and @catchword.is_blank() }

// Whether a catchword is all that was typed for this page, as it often is for a back.
pub fn Page.is_bare(self) -> Bool { @opening.is_blank() and not @catchword.is_blank() }

// `first` and `second` are in the order of scanning. There's no second if only one side was
// scanned.
pub data Leaf { first: Page, second: Page?, is_turned: Bool = false }

// A leaf goes by the name of its first scan.
pub fn Leaf.name(self) -> Str { @first.scan.name }

pub fn Leaf.has_scan(self, name: Str) -> Bool { @name() == name or @second?.scan.name == name }

// A leaf's number is the first that's typed on its scans.
pub fn Leaf.folio(self) -> Folio? { @first.scan.folio else @second?.scan.folio }

pub fn Leaf.number(self) -> FolioNumber? {
  if @first.scan.folio is some(folio) { folio.number } else { @second?.scan.folio?.number }
}

// Whether that number is on the second of two pages, in the order in which they're read.
pub fn Leaf.is_numbered_on_back(self) -> Bool {
  @second is not none and @number() is not none and (@first.scan.folio is not none) == @is_turned
}

pub fn Leaf.turned(self) -> Leaf { Leaf { ..self, is_turned: not @is_turned } }

// The leaf's pages, in the order in which they're read.
pub fn Leaf.pages(self) -> List<Page> {
  second = @second else return [@first]
  if @is_turned { [second, @first] } else { [@first, second] }
}

// The page that's read first. It's the same as `last_page` if only one side was scanned.
pub fn Leaf.first_page(self) -> read Page {
  if @is_turned and @second is some(second) { second } else { @first }
}

pub fn Leaf.last_page(self) -> read Page {
  if not @is_turned and @second is some(second) { second } else { @first }
}

pub fn Leaf.missing_side(self) -> Side? {
  if @second is not none { return none }
  if @is_turned { @first.scan.side } else { @first.scan.side.other() }
}

// The side that one of `pages` is read as.
pub fn Leaf.side_at(self, index: Int) -> Side {
  if index == 0 and @missing_side() != Side.recto { :recto } else { :verso }
}

// Whether the text runs from the front of this leaf to its back.
pub fn Leaf.inner_link(self) -> Match {
  if @second is none { :unchecked } else { @first_page().link_to(@last_page()) }
}

// Whether the text runs from this leaf to the other. That can't be checked across a missing side.
pub fn Leaf.link_to(self, next: Leaf) -> Match {
  claim if @second is not none and next.second is not none {
    result == compare(@last_page().catchword, next.first_page().opening)
  }

  if @missing_side() == Side.verso or next.missing_side() == Side.recto { return :unchecked }
  @last_page().link_to(next.first_page())
}

// The scans of some leaves, in the order in which they're read. The claims are written in its
// terms.
pub spec fn scans_of(leaves: [Leaf]) -> [Scan] { leaves.flat_map(leaf => sides_of(leaf)) }

pub spec fn sides_of(leaf: Leaf) -> [Scan] {
  second = leaf.second else return [leaf.first.scan]
  if leaf.is_turned { [second.scan, leaf.first.scan] } else { [leaf.first.scan, second.scan] }
}

// The same scans, each with its keys.
pub spec fn pages_in(leaves: [Leaf]) -> [Page] {
  leaves.flat_map(leaf => {
    if leaf.second is none { [leaf.first] } else { [leaf.first_page(), leaf.last_page()] }
  })
}

pub proof fn pages_are_the_scans(leaves: [Leaf]) {
  claim pages_in(leaves).map(page => page.scan) == scans_of(leaves)

  if leaves.size > 0 { pages_are_the_scans(leaves[..leaves.size - 1]) }
}

pub spec fn names_in(leaves: [Leaf]) -> [Text] {
  leaves.flat_map(leaf => sides_of(leaf).map(scan => scan.name))
}

pub proof fn scans_are_named(leaves: [Leaf], at: Int) {
  require 0 <= at < leaves.size
  claim every name: Text {
    if leaves[at].has_scan(name) { names_in(leaves).has(name) }
  }

  prove leaves == leaves[..at] + [leaves[at]] + leaves[at + 1..]
}

pub proof fn names_are_scans(leaves: [Leaf], name: Text) {
  claim if names_in(leaves).has(name) { leaves.any(leaf => leaf.has_scan(name)) }

  if leaves.size > 0 { names_are_scans(leaves[..leaves.size - 1], name) }
}

pub spec fn is_side_of(page: Page, leaf: Leaf) -> Bool { page == leaf.first or page == leaf.second }

pub spec fn has_page(leaves: [Leaf], page: Page) -> Bool {
  any leaf in leaves { is_side_of(page, leaf) }
}

pub fn pair(scans: [Scan]) -> List<Leaf> {
  proved require scans.all(scan => scan.is_page())
  claim scans_of(result) == scans
  claim every leaf in result { not leaf.is_turned }
  claim every leaf in result {
    if leaf.second is some(second) { second.scan.side != leaf.first.scan.side }
  }

  // A scan with no folio of its own has its leaf's number.
  claim every leaf in result {
    leaf.first.number == leaf.number()
      and if leaf.second is some(second) and second.scan.folio is none {
        second.number == leaf.number()
      }
  }

  // A recto that's left by itself isn't followed by a verso.
  claim every at in 1..result.size {
    if result[at - 1].second is none and result[at - 1].first.scan.side == :recto {
      result[at].first.scan.side == :recto
    }
  }

  pages = scans.map(scan => Page(scan))
  var leaves = List<Leaf>(), at = 0, run_end = 0
  while at < pages.size {
    invariant 0 <= at <= scans.size and scans_of(leaves) == scans[..at]
    invariant if leaves.last() is some(last) and last.second is none and at < scans.size {
      last.first.scan.side == :verso or scans[at].side == :recto
    }

    if at >= run_end { run_end = at + scanned_backwards(pages[at..]) }
    if starts_with_whole_leaf(pages[at..], is_backwards: at < run_end) {
      (first, second) = (pages[at], pages[at + 1])
      leaves.push(Leaf { first: first.paired_with(second), second: second.paired_with(first) })
      at += 2
    } else {
      leaves.push(Leaf { first: pages[at], second: none })
      at += 1
    }
  }

  leaves
}

fn starts_with_whole_leaf(pages: [Page], is_backwards: Bool) -> Bool {
  [first, second, ..] = pages else return false
  if first.scan.side == second.scan.side { return false }
  first.scan.side == :recto or is_backwards or is_back_first(first, second, pages[2..])
}

// How many of these pages were scanned from the wrong end, if they start with such a run. Sides b,
// a, b, a can also be a back by itself and then ordinary leaves. So this finds where reading each
// back with the front that follows it, from the far end, saves the most failing catchwords.
fn scanned_backwards(pages: [Page]) -> Int {
  var best = (0, 0), saved = 0, is_joined = false
  for end in 2..=pages.size by 2 {
    (back, front) = (pages[end - 2], pages[end - 1])
    if back.scan.side != :verso or front.scan.side != :recto { break }
    saved -= Int(front.link_to(back) == :differs)
    if end == 2 { continue }
    join = back.link_to(pages[end - 3])
    saved += Int(back.link_to(front) == :differs) - Int(join == :differs)
    is_joined = is_joined or join == :agrees
    next = pages.get(end)
    leads_on = next is some(page) and page.scan.side == :recto and pages[0].leads_to(page)
    if not is_joined and not leads_on { continue }

    // A run that no back follows leaves no side by itself, so it wins a tie. If a back does follow,
    // this front may rather be where the text goes on after the run.
    if next?.scan.side != Side.verso {
      merit = saved + Int(pages[0].link_to(pages[1]) == :differs)
      if merit >= max(best.0, 1) { best = (merit, end) }
    } else {
      merit = saved - Int(pages[0].leads_to(front))
      if merit > best.0 { best = (merit, end) }
    }
  }

  best.1
}

// A verso and then a recto usually belong to two leaves. They're one leaf, scanned back first, if
// the words say so, or if the recto would otherwise be left without a verso too.
fn is_back_first(verso: Page, recto: Page, later: [Page]) -> Bool {
  if verso.leads_to(recto) { return false }
  recto.leads_to(verso)
    or later.first()?.scan.side != Side.verso
    or later.get(1) is some(next_recto) and verso.leads_to(next_recto)
}
