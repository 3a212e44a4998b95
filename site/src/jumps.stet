// Finds where the folio numbers jump, and the breaks that stand for each jump.
import ./breaks { Break, break_on, find_breaks, is_back_first, is_misspelling, jump_before }
import ./leaves { Leaf, names_in }
import ./numbering { Span, is_jump, span_after }
import ./words { Match }

// Its `gaps` are the failing catchwords that get a rescan for it. If there are none, it has one
// break of its `own`.
pub data Jump { span: Span, gaps: List<Break>, is_own: Bool }

// The link from one scan to the next, with the break that a gap there would be.
data Link { gap: Break, catchword: Match }

// Both of the break's scans are on the leaves from `first` to `last`.
pub spec fn is_between(found: Break, leaves: [Leaf], first: Int, last: Int) -> Bool {
  0 <= first <= last < leaves.size
    and (any at in first..=last { leaves[at].has_scan(found.from) })
    and (any at in first..=last { leaves[at].has_scan(found.to) })
}

pub spec fn is_in_a_jump(found: Break, leaves: [Leaf]) -> Bool {
  opaque

  any first in 0..leaves.size {
    any last in 0..leaves.size {
      is_jump(leaves, first, last) and is_between(found, leaves, first, last)
    }
  }
}

// The break is at a catchword that fails between two leaves or inside one.
spec fn is_failing(gap: Break, leaves: [Leaf]) -> Bool {
  (any at in 1..leaves.size {
    leaves[at - 1].link_to(leaves[at]) == :differs
      and gap.from == leaves[at - 1].last_page().scan.name
      and gap.to == leaves[at].first_page().scan.name
  })
    or any leaf in leaves {
      leaf.inner_link() == :differs
        and gap.from == leaf.first_page().scan.name
        and gap.to == leaf.last_page().scan.name
    }
}

spec fn is_sound(jump: Jump, leaves: [Leaf]) -> Bool {
  opaque

  is_jump(leaves, jump.span.first, jump.span.last)
    and not jump.gaps.is_empty()
    and every gap in jump.gaps {
      is_between(gap, leaves, jump.span.first, jump.span.last)
        and if jump.is_own { gap.kind is :jump | :within_leaf } else { is_failing(gap, leaves) }
    }
}

pub fn find_jumps(leaves: [Leaf]) -> List<Jump> {
  claim every jump in result { is_sound(jump, leaves) }
  claim every first in 0..leaves.size {
    every last in 0..leaves.size {
      if is_jump(leaves, first, last) {
        result.any(it => it.span.first == first and it.span.last == last)
      }
    }
  }

  var jumps = List<Jump>()
  for at, leaf in leaves {
    if leaf.number() is not none and jump_after(leaves, at) is some(jump) { jumps.push(jump) }
  }

  jumps
}

// The jump that takes in the seam after a leaf.
pub fn jump_after(leaves: [Leaf], at: Size) -> Jump? {
  claim if result is some(jump) { is_sound(jump, leaves) }
  claim every last in 0..leaves.size {
    if is_jump(leaves, at, last) {
      result is some(jump) and jump.span.first == at and jump.span.last == last
    }
  }

  span = try span_after(leaves, at)
  if span.course(leaves) == :jump { jump_over(leaves, span) } else { none }
}

pub fn own_breaks(jumps: [Jump]) -> List<Break> {
  jumps.filter(jump => jump.is_own).flat_map(jump => jump.gaps)
}

fn jump_over(leaves: [Leaf], span: Span) -> Jump {
  proved require is_jump(leaves, span.first, span.last)
  claim result.span == span and is_sound(result, leaves)

  links = links_in(leaves, span)
  failing = links.filter(link => link.catchword == :differs and not is_spelling(leaves, link.gap))
  if not failing.is_empty() {
    return Jump { span, gaps: failing.map(link => link.gap), is_own: false }
  }

  unchecked = links.last_where(link => link.catchword == :unchecked)
  Jump { span, gaps: [unchecked?.gap else jump_before(leaves, span.last)], is_own: true }
}

fn is_spelling(leaves: [Leaf], gap: Break) -> Bool {
  gap.kind != :back_first and is_misspelling(leaves, gap)
}

spec fn fits(link: Link, leaves: [Leaf]) -> Bool {
  if link.catchword == :differs {
    is_failing(link.gap, leaves)
  } else {
    link.gap.kind is :jump | :within_leaf
  }
}

// The links between the two numbered scans, in order.
fn links_in(leaves: [Leaf], span: Span) -> List<Link> {
  require span.first < span.last < leaves.size
  claim every link in result { is_between(link.gap, leaves, span.first, span.last) }
  claim every link in result { fits(link, leaves) }

  var links = List<Link>()
  for at in span.first..=span.last {
    leaf = leaves[at]
    if at > span.first { links.push(link_before(leaves, at)) }
    is_outside = at == if leaf.is_numbered_on_back() { span.first } else { span.last }
    if leaf.second is not none and not is_outside { links.push(link_inside(leaves, at)) }
  }

  links
}

fn link_before(leaves: [Leaf], at: Size) -> Link {
  require 0 < at < leaves.size
  claim fits(result, leaves) and is_between(result.gap, leaves, at - 1, at)

  var link = Link { gap: jump_before(leaves, at), catchword: leaves[at - 1].link_to(leaves[at]) }
  if link.catchword == :differs { link.gap.kind = :between_leaves }
  link
}

fn link_inside(leaves: [Leaf], at: Size) -> Link {
  require at < leaves.size
  claim fits(result, leaves) and is_between(result.gap, leaves, at, at)

  leaf = leaves[at]
  var link = Link { gap: break_on(leaf, :within_leaf), catchword: leaf.inner_link() }
  if link.catchword == :differs and is_back_first(leaf) { link.gap.kind = :back_first }
  link
}

// Each jump has a break between its two leaves, which is its own or else a failing catchword's.
pub proof fn every_jump_has_a_break(
  leaves: [Leaf],
  breaks: [Break],
  jumps: [Jump],
  own: [Break],
  first: Int,
  last: Int,
) {
  require breaks == find_breaks(leaves) and jumps == find_jumps(leaves) and own == own_breaks(jumps)
  claim if is_jump(leaves, first, last) {
    any found: Break {
      is_between(found, leaves, first, last)
        and found.kind != :seen_twice
        and (breaks.has(found) or own.has(found))
    }
  }

  if jumps.first_where(it => it.span.first == first and it.span.last == last) is some(jump) {
    prove is_sound(jump, leaves)
    gap = jump.gaps[0]
    prove is_between(gap, leaves, first, last)
    if jump.is_own {
      prove own.has(gap)
    } else {
      prove any found in breaks {
        is_between(found, leaves, first, last) and found.kind != :seen_twice
      }
    }
  }
}

pub proof fn own_breaks_are_in_the_book(leaves: [Leaf], jumps: [Jump]) {
  require jumps == find_jumps(leaves)
  claim every found in own_breaks(jumps) { is_in_a_jump(found, leaves) }
  claim every found in own_breaks(jumps) {
    found.kind is :jump | :within_leaf
      and names_in(leaves).has(found.from)
      and names_in(leaves).has(found.to)
  }

  prove every at in 0..leaves.size {
    every name: Text {
      if leaves[at].has_scan(name) { names_in(leaves).has(name) }
    }
  }
}
