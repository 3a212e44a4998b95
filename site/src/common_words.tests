// Books in which a few common words open many pages, and some cells are left blank.
import csv
import random
import ./advice { agree_to_all, rule, typed_in }
import ./focus { pages_of }
import ./likely_books {
  Slip, TruePage, Typist, make_slip, manuscript_of, real_order, sound_book, spoiled_book,
  with_rare_words_at_jumps,
}
import ./notation { Habit }
import ./reports { reading_order_csv }
import ./review { review }

test "a sound book has no cases, and all of its gatherings are complete" (
  seed: u32,
  typist: Typist,
) {
  var rng = random.new(seed)
  checked = review(manuscript_of(sound_book(edit rng, typist)))
  expect checked.queue == []
  for gathering in checked.gatherings {
    expect gathering.basis == :counted and gathering.slots.all(slot => slot.scans().size == 2)
  }
}

// This goes by the words that the book was made from, and not by comparing what was typed.
fn is_failing(from: TruePage, to: TruePage) -> Bool {
  from.catchword is some(catchword) and to.opens_with is some(word) and catchword != word
}

test "each catchword that fails has a case, and no other is said to fail" (
  seed: u32,
  typist: Typist,
) {
  var rng = random.new(seed)
  pages = spoiled_book(edit rng, typist)
  found = review(manuscript_of(pages)).queue.flat_map(case => {
    [case.first] + if case.advice is :repair(proposal) { proposal.breaks } else { [] }
  })

  for at in 1..pages.size {
    (from, to) = ("{at - 1}", "{at}")
    if is_failing(pages[at - 1], pages[at]) {
      expect found.any(it => {
        (it.from == from and it.to == to)
          or (it.kind == :no_back and it.from == from)
          or (it.kind == :no_front and it.to == to)
      })
    } else {
      expect not found.any(it => it.kind == :between_leaves and it.from == from)
    }
  }
}

// The real pages, in the order that comes of agreeing with every case.
fn real_order_as_advised(pages: [TruePage]) -> List<Int> {
  var manuscript = manuscript_of(pages)
  expect agree_to_all(edit manuscript).size < 100
  real_order(pages, manuscript)
}

test "one slip between rare words is put right, however common the book's other words are" (
  seed: u32,
  habit: Habit,
  slip: Slip,
) {
  var rng = random.new(seed)
  var pages = sound_book(edit rng, Typist { habit })
  last = pages.size - 1
  make_slip(edit rng, edit pages, slip)

  // The last page has no catchword, so nothing need fail where it's out of place.
  if pages[..pages.size - 1].any(page => page.number == last) { return }
  numbers = Set.of(pages.map(page => page.number)).keys().sorted()
  expect real_order_as_advised(with_rare_words_at_jumps(pages)) == numbers
}

test "however few catchwords a book has, the advice leaves one scan of each page that has words" (
  seed: u32,
  has_front_catchwords: Bool,
  has_gone_back: Bool,
) {
  var rng = random.new(seed)
  habit: Habit = if has_front_catchwords { :every_page } else { :backs_only }
  var pages = sound_book(edit rng, Typist { habit })
  (count, share_blank) = (pages.size, rng.choice([0.0, 0.5, 1.0]) else 1.0)
  for edit page in pages {
    if rng.chance(share_blank) { (page.catchword, page.scan.catchword) = (none, "") }
  }

  make_slip(edit rng, edit pages, if has_gone_back { :went_back } else { :repeated_leaf })
  expect real_order_as_advised(with_rare_words_at_jumps(pages)).sorted()
    == List.filled_by(count, at => at)
}

test "wherever one slip falls, the advice keeps a scan of every real page" (
  seed: u32,
  habit: Habit,
  leaves_blanks: Bool,
  slip: Slip,
) {
  var rng = random.new(seed)
  var pages = sound_book(edit rng, Typist { habit, leaves_blanks })
  make_slip(edit rng, edit pages, slip)
  order = real_order_as_advised(pages)
  expect pages.all(page => order.has(page.number))
}

test "the diagrams have each scan once, but for the repeats that are proposed" (
  seed: u32,
  typist: Typist,
) {
  var rng = random.new(seed)
  var manuscript = manuscript_of(spoiled_book(edit rng, typist))
  for _ in 0..100 {
    checked = review(manuscript)
    drawn = checked.gatherings.flat_map(it => it.slots).flat_map(slot => slot.scans())
    order = pages_of(checked.book.reading).map(page => page.scan.name)
    expect Set.of(drawn).size == drawn.size and drawn.all(scan => order.has(scan))
    if checked.queue.all(case => case.advice is :judge(_)) { expect drawn == order }
    case = rng.choice(checked.queue) else break
    rule(edit manuscript, case.advised())
  }
}

test "the words come out in the file as they were typed in the list, vowels and blanks and all" (
  seed: u32,
  typist: Typist,
) {
  var rng = random.new(seed)
  scans = manuscript_of(spoiled_book(edit rng, typist)).scans.all
  separator = rng.choice(["\t", " | ", ",", ";"]) else ","
  lines = scans.map(it => [it.name, it.side.letter, it.opening, it.catchword].join(separator))
  var manuscript = typed_in(lines.join("\n"))
  if review(manuscript).queue.first() is some(case) { rule(edit manuscript, case.advised()) }

  rows = csv.rows(reading_order_csv(review(manuscript)), ',')[1..]
  expect rows.map(row => row[1..4].join("|")).sorted()
    == scans.map(it => "{it.name}|{it.opening}|{it.catchword}").sorted()
}
