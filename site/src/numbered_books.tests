// Made-up books with folio numbers, checked against a plain reading of the rules.
import random
import ./advice { agree_to_all }
import ./breaks { Break }
import ./focus { pages_of }
import ./gaps { Finding, Verdict }
import ./leaves { Leaf }
import ./likely_books {
  Foliation, Typist, folio, manuscript_of, sound_book, spoiled_book, write_folios,
}
import ./manuscript { Judgment, finding_of }
import ./reports { rescan_list }
import ./review { Review, review }
import ./scans { Scan }

// Two numbered leaves with none between, by their positions.
data Pair { first: Int, last: Int, runs_on: Bool, jumps: Bool }

fn pairs_in(leaves: [Leaf]) -> List<Pair> {
  var numbered = List<(Int, Int)>(), pairs = List<Pair>()
  for at, leaf in leaves {
    typed = [leaf.first.scan.folio, leaf.second?.scan.folio].filter_map(it => it?.number)
    numbered.push((at, typed.first() else continue))
  }

  for index in 1..numbered.size {
    ((first, low), (last, high)) = (numbered[index - 1], numbered[index])
    is_one_absent = List
      .filled_by(max(high - low - 1, 0), it => low + 1 + it)
      .any(number => numbered.all(it => it.1 != number))

    runs_on = high - low == last - first
    pairs.push(Pair { first, last, runs_on, jumps: high - low > last - first and is_one_absent })
  }

  pairs
}

fn Pair.has(self, leaves: [Leaf], gap: Break) -> Bool {
  [gap.from, gap.to].all(scan => leaves[@first..=@last].any(leaf => leaf.has_scan(scan)))
}

// A back that's there twice makes the numbers run on, though another has no scan.
fn is_like_next_back(leaves: [Leaf], scan: Str) -> Bool {
  at = leaves.find_where(leaf => leaf.has_scan(scan)) else panic("a gap names its leaf")
  (back, next_back) = (leaves[at].last_page(), leaves[at + 1].last_page())
  back.catchword == next_back.catchword
    and back.opening.first_word() == next_back.opening.first_word()
}

fn expect_rules_kept(checked: Review) {
  leaves = checked.book.reading
  has_repair = checked.queue.any(case => case.advice is :repair(_))
  for pair in pairs_in(leaves) {
    if pair.jumps and checked.queue.is_empty() {
      expect checked.in_force.any(
        it => finding_of(it) is some(found) and pair.has(leaves, found.gap)
      )
    }

    for case in checked.queue.filter(it => pair.has(leaves, it.first)) {
      :judge(reason) = case.advice else continue

      // Leaves that are absent after the second number aren't at the jump.
      is_beyond = leaves[pair.last].has_scan(case.first.from)
      if pair.jumps and not is_beyond { expect reason.verdict != :lost }
      if pair.runs_on and not has_repair and case.first.kind == :between_leaves {
        expect reason.verdict != :skipped or is_like_next_back(leaves, case.first.from)
      }
    }
  }

  for case in checked.queue.filter(it => it.first.kind == :short_gathering) {
    first_scan = checked.gatherings[0].slots.flat_map(slot => slot.scans())[0]
    if case.advice is :judge(reason) and checked.gatherings[0].holds(case.first.to) {
      leaf = leaves.first_where(it => it.has_scan(first_scan)) else panic("it's drawn")
      expect reason.verdict != :lost or (leaf.number() else 1) == 1
    }
  }

  for spare in pages_of(checked.book.set_aside) {
    expect pages_of(leaves).any(kept => {
      numbers = [kept.scan.folio, spare.scan.folio].filter_map(it => it?.number)
      kept.catchword == spare.catchword
        and kept.opening.first_word() == spare.opening.first_word()
        and numbers.min() == numbers.max()
    })
  }
}

test "whatever is judged or renumbered, the rules about the numbers hold" (
  seed: u32,
  typist: Typist,
  foliation: Foliation,
) {
  var rng = random.new(seed)
  var pages = spoiled_book(edit rng, typist)
  write_folios(edit rng, edit pages, foliation)
  var manuscript = manuscript_of(pages)
  for _ in 0..40 {
    checked = review(manuscript)
    expect_rules_kept(checked)
    if rng.chance(0.15) {
      at = rng.below(pages.size)
      manuscript.correct(at, Scan { ..manuscript.scans.all[at], folio: folio(rng.between(1, 20)) })
      continue
    }

    case = rng.choice(checked.queue) else break
    manuscript.judgments.push(Judgment {
      ruling: match case.advice {
        :repair(proposal) if rng.chance(0.2) => :declined(proposal.repair)
        :judge(_) if rng.chance(0.2) => :settled(Finding { gap: case.first, verdict: :no_fault })
        else => case.advised()
      },
    })
  }
}

test "a sound book has no cases, however many of its real numbers are typed" (
  seed: u32,
  typist: Typist,
  foliation: Foliation,
) {
  if foliation == :at_random { return }
  var rng = random.new(seed)
  var pages = sound_book(edit rng, typist)
  write_folios(edit rng, edit pages, foliation)
  expect review(manuscript_of(pages)).queue == []
}

// With every leaf numbered, this takes no rare words and no catchwords.
test "a leaf or an opening that's skipped between two numbers is never given up or passed over" (
  seed: u32,
  leaves_blanks: Bool,
  is_opening: Bool,
) {
  var rng = random.new(seed)
  var pages = sound_book(edit rng, Typist { habit: :bare_backs, is_terse: true, leaves_blanks })
  write_folios(edit rng, edit pages, :on_fronts)
  leaf = rng.between(1, pages.size / 2 - 2)
  from = 2 * leaf - Int(is_opening)
  pages.remove_range(from, from + 2)
  var manuscript = manuscript_of(pages)

  // Catchwords outrank numbers, even when a common word fits somewhere else by chance.
  if review(manuscript).queue.any(
    it => it.advice is :repair(proposal)
      and proposal.repair.fault != :repeated
      and proposal.ground != :numbers
  ) {
    return
  }

  _ = agree_to_all(edit manuscript)
  checked = review(manuscript)
  expect checked.book.set_aside == []
  expect rescan_list(checked).any(entry => entry.folios == "between {leaf} and {leaf + 2}")
}

test "a book's skipped first leaves are never given up, and are asked for before its first number" (
  seed: u32,
  typist: Typist,
  is_on_backs: Bool,
) {
  var rng = random.new(seed)
  var pages = sound_book(edit rng, typist)
  write_folios(edit rng, edit pages, if is_on_backs { :on_backs } else { :on_fronts })
  skipped = rng.between(1, 3)
  pages[2 * skipped].scan.sheets = pages[0].scan.sheets
  pages.remove_range(0, 2 * skipped)

  // A book's only gathering may just end early.
  if pages.count(page => page.scan.sheets is not none) == 1 { return }
  var manuscript = manuscript_of(pages)
  expect_rules_kept(review(manuscript))
  _ = agree_to_all(edit manuscript)
  checked = review(manuscript)
  expect checked.in_force.all(it => finding_of(it)?.verdict != Verdict.lost)
  expect rescan_list(checked).map(entry => entry.folios) == ["before {skipped + 1}"]
}
