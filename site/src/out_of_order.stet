// Finds leaves whose folio numbers are out of order, and the places where those numbers belong.
import ./leaves { Leaf }
import ./precedents { Precedents }
import ./repair { Candidate, Repair, link, name_at }
import ./strays { moving }

// A leaf `may_move` if it's whole and no other has its number.
data Numbered { at: Size, number: Int, may_move: Bool }

pub fn find_out_of_order(leaves: [Leaf], precedents: Precedents) -> List<Candidate> {
  claim every it in result { it.sets_nothing_aside() }
  claim every it in result { it.repair.fault == :misplaced }

  numbered = numbered_in(leaves)
  if numbered == numbered.sorted_by(it => it.number) { return [] }
  rising = longest_rise(leaves, numbered)
  var found = List<Candidate>()
  for leaf in numbered {
    if not leaf.may_move or rising.has(leaf) { continue }
    seam = places_for(leaves, rising, leaf.number)
        .min_by(it => -exchange_for(leaves, leaf.at, it).breaks_mended(leaves))
      else panic("a leaf that's out of order has some number to go by")

    exchange = exchange_for(leaves, leaf.at, seam)
    name = leaves[leaf.at].name()
    repair = Repair { fault: :misplaced, steps: [:move(name, name, name_at(leaves, seam - 1))] }

    // Catchwords may have called for the same order, as a move of the other leaves.
    if precedents.was_declined(repair) or precedents.was_declined(exchange.repair) { continue }

    // If catchwords have taken the leaf back from there, they have the last word.
    if precedents.was_accepted(repair) and is_joined(leaves, leaf.at) { continue }

    // This saves trying hopeless moves. The count leaves out a break past the end.
    if exchange.breaks_mended(leaves) < -1 { continue }
    found.push(Candidate { ..exchange, repair, numbered: [leaf.at] })
  }

  found
}

fn numbered_in(leaves: [Leaf]) -> List<Numbered> {
  var bearers = Map<Int, Int>()
  for number in leaves.filter_map(leaf => leaf.number()) { bearers.get_or_insert(number, 0) += 1 }

  var numbered = List<Numbered>()
  for at, leaf in leaves {
    number = leaf.number() else continue
    may_move = leaf.second is not none and bearers.get(number) == 1
    numbered.push(Numbered { at, number, may_move })
  }

  numbered
}

fn is_joined(leaves: [Leaf], at: Int) -> Bool {
  link(leaves, at - 1, at) == :agrees or link(leaves, at, at + 1) == :agrees
}

// The best rise of numbers that ends at some leaf. It carries on the one at the index `previous`.
data Rise { merit: Merit, previous: Int? }

// The longer rise is better. Of two as long, it's the one that has the leaves that can't move, then
// those that catchwords hold in place, and then the one that's nearest to running on.
data Merit { length: Int = 0, fixed: Int = 0, joined: Int = 0, closeness: Int = 0 }
Merit is Ordered

// The leaves that are taken to be in order.
fn longest_rise(leaves: [Leaf], numbered: [Numbered]) -> List<Numbered> {
  var rises = List<Rise>()
  for leaf in numbered {
    var best = Rise { merit: Merit {}, previous: none }
    for index, rise in rises {
      earlier = numbered[index]
      if earlier.number >= leaf.number { continue }
      slack = ((leaf.number - earlier.number) - (leaf.at - earlier.at)).abs()
      merit = Merit { ..rise.merit, closeness: rise.merit.closeness - slack }
      if merit > best.merit { best = Rise { merit, previous: index } }
    }

    best.merit.length += 1
    best.merit.fixed += Int(not leaf.may_move)
    best.merit.joined += Int(is_joined(leaves, leaf.at))
    rises.push(best)
  }

  most = rises.map(rise => rise.merit).max()
  var found = List<Numbered>(), next: Int? = rises.find_where(rise => rise.merit == most)
  while next is some(index) {
    found.push(numbered[index])
    next = rises[index].previous
  }

  found.reversed()
}

// The seams where a number belongs, counting leaves that have none from the number below it, and
// from the one above.
fn places_for(leaves: [Leaf], rising: [Numbered], number: Int) -> List<Int> {
  below = rising.last_where(it => it.number < number)
  above = rising.first_where(it => it.number > number)
  var start = (below?.at else -1) + 1, end: Int = above?.at else leaves.size

  // Leaves that share one of those numbers stay together.
  if below is some(low)
      and leaves[start..end].find_last_where(it => it.number() == low.number) is some(twin) {
    start += twin + 1
  }

  if above is some(high)
      and leaves[start..end].find_where(it => it.number() == high.number) is some(twin) {
    end = start + twin
  }

  blank = List.filled_by(end - start, at => start + at).filter(at => leaves[at].number() is none)
  from_below =
    below.map(low => (blank.first_items(number - low.number - 1).last() else start - 1) + 1)
  from_above = above.map(high => blank.last_items(high.number - number - 1).first() else end)
  [from_below, from_above].filter_map(seam => seam)
}

// The leaf changes places with all those between it and the seam.
fn exchange_for(leaves: [Leaf], at: Int, seam: Int) -> Candidate {
  cuts = [seam, at, at + 1].sorted()
  moving(leaves, cuts[0], cuts[1], cuts[2])
}
