// Works out which scans and gatherings a case is about.
import ./book { Step }
import ./gatherings { Gathering }
import ./leaves { Leaf, Page, find_leaf_named }
import ./likeness { are_copies_by_number, has_copy, is_copy }
import ./queue { Case }
import ./repair { Repair }
import ./repeats { is_scanned_again }
import ./review { Review }

pub fn pages_of(leaves: [Leaf]) -> List<Page> { leaves.flat_map(leaf => leaf.pages()) }

// The pages that a repair would turn, move or set aside.
pub fn pages_reworked(leaves: [Leaf], repair: Repair) -> List<Page> {
  repair.steps.flat_map(step => pages_of(leaves_in(leaves, step)))
}

fn leaves_in(leaves: [Leaf], step: Step) -> [Leaf] {
  match step {
    :turn(name) | :set_aside(name) => leaves[locate_named(leaves, name)..][..1]
    :move(first, last, _) => leaves[locate_named(leaves, first)..=locate_named(leaves, last)]
  }
}

fn locate_named(leaves: [Leaf], name: Str) -> Size {
  find_leaf_named(leaves, name) else panic("a proposal names its own leaves")
}

// The scans that stay, of the pages that a repair would set aside as repeats.
pub fn twins(leaves: [Leaf], repair: Repair) -> List<Text> {
  if repair.fault != :repeated { return [] }
  spares = List
    .filled_by(leaves.size, at => at)
    .filter(at => repair.steps.has(:set_aside(leaves[at].name())))

  var names = List<Text>()
  for at, leaf in leaves {
    if spares.has(at) { continue }
    is_numbered_copy = spares.any(spare => are_copies_by_number(leaf, leaves[spare]))
    for page in leaf.pages() {
      if (is_numbered_copy and not page.is_blank())
          or spares.any(spare => is_scanned_again(leaves, spares, page, at, spare))
          or spares.any(spare => is_back_of_next(leaves, page, at, spare)) {
        names.push(page.scan.name)
      }
    }
  }

  names
}

// Whether the spare has this page with the front of the leaf before, as when an opening is skipped.
fn is_back_of_next(leaves: [Leaf], page: Page, at: Int, spare: Int) -> Bool {
  at > spare + 1
    and is_copy(leaves[spare].last_page(), page, by: :catchword)
    and is_copy(leaves[spare].first_page(), leaves[at - 1].first_page(), by: :one_word)
    and not has_copy(leaves[at - 1], page, by: :catchword)
}

// The scans to point at in a diagram. There are none if it has absent leaves to point at instead.
pub fn scans_in_question(review: Review, case: Case) -> List<Text> {
  :repair(proposal) = case.advice else {
    has_slot = review.gatherings.any(it => it.slots.has(:missing(case.first)))
    return if has_slot { [] } else { [case.first.from, case.first.to] }
  }

  if proposal.repair.fault == :repeated { return twins(review.book.reading, proposal.repair) }
  pages_reworked(review.book.reading, proposal.repair).map(page => page.scan.name)
}

pub fn gatherings_in_question(review: Review, case: Case) -> List<Gathering> {
  scans = Set.of(scans_in_question(review, case))
  review.gatherings.filter(gathering => {
    gathering.slots.any(
      slot => slot == :missing(case.first) or slot.scans().any(it => scans.has(it))
    )
  })
}
