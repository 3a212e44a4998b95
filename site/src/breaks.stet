// Finds the places where a reading order looks wrong.
import json { Json }
import ./leaves { Leaf, Page, page_named, pages_in }
import ./likeness { are_copies_by_words, is_copy }
import ./scans { Side, renamed }
import ./words { Match, have_different_words, look_alike }

part proofs/breaks

pub type Kind =
  | between_leaves  // A leaf's catchword doesn't open the next leaf.
  | within_leaf     // The catchword on a leaf's front doesn't open its back.
  | back_first      // Side b comes before side a.
  | no_front
  | no_back
  | seen_twice  // Both pages repeat others, though no catchword fails.
  | short_gathering  // A gathering lacks leaves, though no catchword fails.
  | past_the_end  // The back of the last leaf has a catchword.
  | long_gathering  // A gathering has one or two leaves too many, though no catchword fails.
  | jump  // The folio numbers jump, though no catchword fails. Inside a leaf, that's `within_leaf`.
  | out_of_order  // A leaf's number belongs elsewhere. This is only ever part of a repair.

// A break is about one leaf, the seam after a leaf, or a whole gathering.
pub type Extent = leaf | seam | gathering

pub table Kind.extent(self) -> Extent {
  :between_leaves or :jump or :past_the_end   => :seam
  :short_gathering or :long_gathering         => :gathering
  :within_leaf or :no_front or :no_back       => :leaf
  :back_first or :seen_twice or :out_of_order => :leaf
}

// Whether it's between two leaves, or else between two scans that may not be of one leaf.
pub fn Kind.is_between_pages(self) -> Bool { self is :between_leaves | :jump | :within_leaf }

// Whether whole leaves could be absent there.
pub fn Kind.can_be_gap(self) -> Bool { @is_between_pages() or self == :past_the_end }

// Whether the text breaks off after the break's first scan, and whether it resumes with its second.
pub fn Kind.breaks_off(self) -> Bool { @can_be_gap() or self == :no_back }
pub fn Kind.resumes(self) -> Bool { @is_between_pages() or self == :no_front }

// Whether it's one scan's catchword that doesn't open the next.
pub fn Kind.is_mismatch(self) -> Bool { self is :between_leaves | :within_leaf }

// A break lies between two scans. They're the same scan if its other side is missing, or if it's
// the last.
pub data Break { kind: Kind, from: Text, to: Text }
pub Break is Json

pub fn Break.renamed(self, from: Str, to: Str) -> Break {
  Break { ..self, from: renamed(@from, from, to), to: renamed(@to, from, to) }
}

// Seam `at` is the place just before the leaf with that index, so there's one at each end too.
pub fn break_at_seam(leaves: [Leaf], at: Int) -> Break? {
  if at == leaves.size { return break_at_end(leaves) }
  if not 0 < at < leaves.size or leaves[at - 1].link_to(leaves[at]) != :differs { return none }
  Break {
    kind: :between_leaves,
    from: leaves[at - 1].last_page().scan.name,
    to: leaves[at].first_page().scan.name,
  }
}

// The break that the folio numbers would show at a seam.
pub fn jump_before(leaves: [Leaf], at: Size) -> Break {
  require 0 < at < leaves.size

  Break {
    kind: :jump,
    from: leaves[at - 1].last_page().scan.name,
    to: leaves[at].first_page().scan.name,
  }
}

pub fn break_on(leaf: Leaf, kind: Kind) -> Break {
  Break { kind, from: leaf.first_page().scan.name, to: leaf.last_page().scan.name }
}

pub fn break_at_end(leaves: [Leaf]) -> Break? {
  leaf = try leaves.last()
  back = leaf.last_page()
  if leaf.missing_side() == Side.verso or back.catchword.is_blank() { return none }
  Break { kind: :past_the_end, from: back.scan.name, to: back.scan.name }
}

// The links from scan to scan in some leaves, with those that lead into them and out of them. A
// catchword on the book's last page fails, and one at an `excused` break is taken to agree.
pub fn links_around(leaves: [Leaf], start: Int, end: Int, excused: [Break] = []) -> List<Match> {
  var links = List<Match>()
  for at in start..=end {
    if leaves.get(at - 1)?.last_page() is some(before) {
      if leaves.get(at) is some(next) {
        links.push(link_between(before, next.first_page(), excused))
      } else if not before.catchword.is_blank() {
        links.push(if is_excused(before, excused) { :agrees } else { :differs })
      }
    }

    if at < end and leaves[at].second is not none {
      links.push(link_between(leaves[at].first_page(), leaves[at].last_page(), excused))
    }
  }

  links
}

// Beside a side with no scan, the break is about that side.
fn link_between(from: Page, to: Page, excused: [Break]) -> Match {
  link = from.link_to(to)
  if link != :differs { return link }
  no_front = Break { kind: :no_front, from: to.scan.name, to: to.scan.name }
  if is_excused(from, excused) or excused.has(no_front) { :agrees } else { :differs }
}

fn is_excused(page: Page, excused: [Break]) -> Bool {
  excused.any(it => it.from == page.scan.name and it.kind is not :no_front | :seen_twice)
}

pub fn break_in_leaf(leaves: [Leaf], at: Size) -> Break? {
  leaf = leaves[at]
  kind = flaw_of(leaf) else if is_seen_twice(leaves, at) { Kind.seen_twice } else { return none }
  Break { kind, from: leaf.first_page().scan.name, to: leaf.last_page().scan.name }
}

pub fn is_misspelling(leaves: [Leaf], gap: Break) -> Bool {
  gap.kind != :past_the_end
    and look_alike(page_named(leaves, gap.from).catchword, page_named(leaves, gap.to).opening)
}

// What's wrong with a leaf, whatever its neighbors are.
pub fn flaw_of(leaf: Leaf) -> Kind? {
  if leaf.missing_side() is some(side) {
    return if side == :recto { :no_front } else { :no_back }
  }

  if is_back_first(leaf) { return :back_first }
  if leaf.inner_link() == :differs { return :within_leaf }
  none
}

pub fn is_back_first(leaf: Leaf) -> Bool {
  leaf.second is not none and leaf.first.scan.side == :verso and not leaf.is_turned
}

// Counts each catchword that fails, even past the end, and each leaf that lacks a side or is back
// first.
pub spec fn flaws_in(leaves: [Leaf]) -> Int {
  flaws_before(leaves, leaves.size) + Int(break_at_end(leaves) is not none)
}

pub spec fn flaws_before(leaves: [Leaf], end: Int) -> Int {
  require 0 <= end <= leaves.size

  if end == 0 { return 0 }
  leaf = leaves[end - 1]
  flaws_before(leaves, end - 1)
    + Int(end > 1 and leaves[end - 2].link_to(leaf) == :differs)
    + Int(leaf.inner_link() == :differs)
    + Int(leaf.second is none or is_back_first(leaf))
}

// Such a leaf is just one break.
pub spec fn has_two_flaws(leaf: Leaf) -> Bool {
  is_back_first(leaf) and leaf.inner_link() == :differs
}

// Where pages lack catchwords, a repeat can leave every link intact. It may be of any leaf, or of
// some openings, each of which is the back of one leaf and the front of the next.
fn is_seen_twice(leaves: [Leaf], at: Size) -> Bool {
  if break_at_seam(leaves, at) is not none { return false }
  if is_stray_copy(leaves, at) { return true }
  if at == 0 { return false }
  (before, leaf) = (leaves[at - 1], leaves[at])
  if is_copy(leaf.last_page(), before.last_page(), by: :catchword)
      and is_copy(leaf.first_page(), before.first_page(), by: :one_word) {
    return true
  }

  reach = if leaf.inner_link() == :agrees { 1 } else { at }
  for openings in 1..=min(reach, leaves.size - 1 - at) {
    if goes_back(leaves, at, openings) { return true }
  }

  false
}

// No catchword calls for this leaf, and its words are on another. A back with no opening words says
// little, so then that other has to be the one before, or one that is called for.
fn is_stray_copy(leaves: [Leaf], at: Size) -> Bool {
  if is_called_for(leaves, at) { return false }
  (front, back) = (leaves[at].first_page(), leaves[at].last_page())
  if not front.opening.has_several_words() { return false }  // This saves searching the book.
  for other, leaf in leaves {
    if not is_copy(leaf.first_page(), front, by: :several_words) { continue }
    if leaf.last_page().is_numbered_apart_from(back) { continue }
    if other < at and is_copy(leaf.last_page(), back, by: :one_word) { return true }
    could_be_same = is_copy(leaf.last_page(), back, by: :catchword)
      or (leaf.last_page().is_blank() and back.is_blank())
    if could_be_same and (other == at - 1 or is_called_for(leaves, other)) { return true }
  }

  false
}

fn is_called_for(leaves: [Leaf], at: Size) -> Bool {
  at > 0 and leaves[at - 1].link_to(leaves[at]) == :agrees
}

// Whether the scanning went back by some openings, between the two scans of the leaf at `at`.
fn goes_back(leaves: [Leaf], at: Size, openings: Int) -> Bool {
  if not is_copy(leaves[at].last_page(), leaves[at - openings].last_page(), by: :catchword) {
    return false
  }

  for again in at + 1..at + openings {
    if not are_copies_by_words(leaves[again], leaves[again - openings]) { return false }
  }

  is_copy(leaves[at].first_page(), leaves[at + openings].first_page(), by: :one_word)
}

// Whether the break is in this leaf, or at the seam on either side of it.
pub spec fn is_at(found: Break, leaves: [Leaf], at: Int) -> Bool {
  require 0 <= at < leaves.size

  break_at_seam(leaves, at) == found
    or break_in_leaf(leaves, at) == found
    or break_at_seam(leaves, at + 1) == found
}

pub spec fn touches(found: Break, leaves: [Leaf], scan: Text) -> Bool {
  any at in 0..leaves.size { is_at(found, leaves, at) and leaves[at].has_scan(scan) }
}

// Returns the breaks in reading order.
pub fn find_breaks(leaves: [Leaf]) -> List<Break> {
  // No catchword that fails is passed over, whether it's between two leaves or inside one.
  claim every at in 1..leaves.size {
    if leaves[at - 1].link_to(leaves[at]) == :differs {
      result.has(Break {
        kind: :between_leaves,
        from: leaves[at - 1].last_page().scan.name,
        to: leaves[at].first_page().scan.name,
      })
    }
  }

  claim every leaf in leaves {
    if leaf.second is none or leaf.inner_link() == :differs {
      any found in result {
        found.from == leaf.first_page().scan.name
          and found.to == leaf.last_page().scan.name
          and found.kind != :seen_twice
      }
    }
  }

  claim every leaf in leaves {
    if leaf.missing_side() is some(side) {
      result.has(Break {
        kind: if side == :recto { :no_front } else { :no_back },
        from: leaf.name(),
        to: leaf.name(),
      })
    }
  }

  // Nor is one on the last page, which has nothing to open.
  claim if leaves.last() is some(last) and not last.last_page().catchword.is_blank() {
    result.has(loose_end_of(last))
  }

  claim every it in result {
    it.kind is not :no_front | :no_back or leaves.any(leaf => leaf.name() == it.from)
  }

  claim every it in result { it.kind != :jump }

  // Each break is at the leaves that have its scans.
  claim every it in result { touches(it, leaves, it.from) and touches(it, leaves, it.to) }

  // And nothing else is a break, apart from words that come twice.
  claim result.count(it => it.kind != :seen_twice) + leaves.count(has_two_flaws) == flaws_in(leaves)

  var found = List<Break>()
  for at in 0..leaves.size {
    invariant found.count(it => it.kind != :seen_twice) + leaves[..at].count(has_two_flaws)
      == flaws_before(leaves, at)

    if break_at_seam(leaves, at) is some(before) { found.push(before) }
    if break_in_leaf(leaves, at) is some(inside) { found.push(inside) }
  }

  if break_at_end(leaves) is some(after) { found.push(after) }
  found
}

// The break that stands for a last leaf's catchword. If the leaf's back wasn't scanned, it's the
// front that has the catchword.
pub spec fn loose_end_of(last: Leaf) -> Break {
  name = last.last_page().scan.name
  kind = if last.missing_side() == Side.verso { Kind.no_back } else { Kind.past_the_end }
  Break { kind, from: name, to: name }
}

// A break between two pages names both, unless it's that the side between them has no scan.
pub spec fn lies_between(found: Break, from: Page, to: Page) -> Bool {
  (found.from == from.scan.name and found.to == to.scan.name and found.kind != :seen_twice)
    or found == Break { kind: :no_back, from: from.scan.name, to: from.scan.name }
    or found == Break { kind: :no_front, from: to.scan.name, to: to.scan.name }
}

// However the pages were paired, there's a break wherever a catchword isn't the next one's opening.
pub proof fn different_words_make_a_break(leaves: [Leaf], breaks: [Break]) {
  require breaks == find_breaks(leaves)

  spec pages = pages_in(leaves)
  claim every at in 1..pages.size {
    if have_different_words(pages[at - 1].catchword, pages[at].opening) {
      any found in breaks { lies_between(found, pages[at - 1], pages[at]) }
    }
  } by {
    neighbors_meet(leaves, at)
  }
}

// Of all the breaks, `gaps` are those at which leaves may be absent.
pub fn gap_before(leaves: [Leaf], at: Size, gaps: Set<Break>) -> Break? {
  if break_at_seam(leaves, at) is some(gap) and gaps.has(gap) { return gap }
  if at > 0 and gaps.has(jump_before(leaves, at)) { jump_before(leaves, at) } else { none }
}

pub fn gap_inside(leaves: [Leaf], at: Size, gaps: Set<Break>) -> Break? {
  if break_in_leaf(leaves, at) is some(gap) and gaps.has(gap) { return gap }
  opening = break_on(leaves[at], :within_leaf)
  if gaps.has(opening) { opening } else { none }
}

pub fn gap_at_end(leaves: [Leaf], gaps: Set<Break>) -> Break? {
  gap = try break_at_end(leaves)
  if gaps.has(gap) { gap } else { none }
}
