part of breaks

// Two neighboring pages are the sides of one leaf, or else the last and first of two.
proof fn neighbors_meet(leaves: [Leaf], at: Int) {
  spec pages = pages_in(leaves)

  require 0 < at < pages.size

  claim any index in 0..leaves.size { meet_at(leaves, index, pages[at - 1], pages[at]) }

  earlier = leaves[..leaves.size - 1]
  if at < pages_in(earlier).size { neighbors_meet(earlier, at) }
}

spec fn meet_at(leaves: [Leaf], index: Int, from: Page, to: Page) -> Bool {
  require 0 <= index < leaves.size

  leaf = leaves[index]
  (leaf.second is not none and leaf.first_page() == from and leaf.last_page() == to)
    or (index > 0 and leaves[index - 1].last_page() == from and leaf.first_page() == to)
}
