// Finds where the folio numbers jump, and the breaks that stand for each jump.
import ./breaks { Break, break_on, is_back_first, jump_before }
import ./gaps { is_misspelling }
import ./leaves { Leaf }
import ./numbering { Span, span_after }
import ./words { Match }

// Its `gaps` are the failing catchwords that get a rescan for it. If there are none, it has one
// break of its `own`.
pub data Jump { span: Span, gaps: List<Break>, is_own: Bool }

// The link from one scan to the next, with the break that a gap there would be.
data Link { gap: Break, catchword: Match }

pub fn find_jumps(leaves: [Leaf]) -> List<Jump> {
  var jumps = List<Jump>()
  for at, leaf in leaves {
    if leaf.number() is not none and jump_after(leaves, at) is some(jump) { jumps.push(jump) }
  }

  jumps
}

// The jump that takes in the seam after a leaf.
pub fn jump_after(leaves: [Leaf], at: Size) -> Jump? {
  span = try span_after(leaves, at)
  if span.course(leaves) == :jump { jump_over(leaves, span) } else { none }
}

pub fn own_breaks(jumps: [Jump]) -> List<Break> {
  jumps.filter(jump => jump.is_own).flat_map(jump => jump.gaps)
}

fn jump_over(leaves: [Leaf], span: Span) -> Jump {
  links = links_in(leaves, span)
  failing = links.filter(link => link.catchword == :differs and not is_spelling(leaves, link.gap))
  if not failing.is_empty() {
    return Jump { span, gaps: failing.map(link => link.gap), is_own: false }
  }

  unchecked = links.last_where(link => link.catchword == :unchecked)
  Jump { span, gaps: [unchecked?.gap else jump_before(leaves, span.last)], is_own: true }
}

fn is_spelling(leaves: [Leaf], gap: Break) -> Bool {
  gap.kind != :back_first and is_misspelling(leaves, gap)
}

// The links between the two numbered scans, in order.
fn links_in(leaves: [Leaf], span: Span) -> List<Link> {
  var links = List<Link>()
  for at in span.first..=span.last {
    leaf = leaves[at]
    if at > span.first { links.push(link_before(leaves, at)) }
    is_outside = at == if leaf.is_numbered_on_back() { span.first } else { span.last }
    if leaf.second is not none and not is_outside { links.push(link_inside(leaf)) }
  }

  links
}

fn link_before(leaves: [Leaf], at: Size) -> Link {
  var link = Link { gap: jump_before(leaves, at), catchword: leaves[at - 1].link_to(leaves[at]) }
  if link.catchword == :differs { link.gap.kind = :between_leaves }
  link
}

fn link_inside(leaf: Leaf) -> Link {
  var link = Link { gap: break_on(leaf, :within_leaf), catchword: leaf.inner_link() }
  if link.catchword == :differs and is_back_first(leaf) { link.gap.kind = :back_first }
  link
}
