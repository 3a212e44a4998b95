// Which leaves "Keep this copy instead" replaces.
import random
import test_tabs { css }
import ./advice { book_of, reviewed, rule }
import ./cataloger { cases, downloaded, open_list, order }
import ./explanation { explain }
import ./focus { pages_of }
import ./likely_books {
  Slip, TruePage, Typist, make_slip, manuscript_of, real_order, sound_book, spoiled_book,
}
import ./likeness { are_copies_by_words }
import ./manuscript { Judgment, Ruling }
import ./notation { Habit, scanned, with_folios, wordy, written }
import ./repeats { find_repeats }
import ./review { review }

const said_thrice = """
  001|a|بسم الله||3
  002|b||قال
  003|a|قال
  004|b||ثم
  005|a|ثم دخل
  006|b||فلما
  007|a|فلما رأى
  008|b||قال
  009|a|قال الملك
  010|b||ثم
  011|a|قال الملك
  012|b||ثم
  013|a|ثم خرج
  014|b
  """

test "it replaces the nearest leaf that's typed like it, and the case says so" with test_tabs {
  tab = open_list(said_thrice)
  expect cases(tab) == ["Repeated leaf: set 011–012 aside"]
  [reasoning] = tab.texts(css(".reasoning")) else panic("one case is shown")
  tab.click("Keep this copy instead")
  expect order(tab) == "001 002 003 004 005 006 007 008 011 012 013 014"
  expect downloaded(tab)
      .filter(line => line.starts_with("set aside"))
      .map(line => Text(line[10..13]))
    == ["009", "010"]
  expect reasoning.ends_with("Keeping this copy instead would set 009–010 aside.")
}

fn said_for(list: Str) -> List<Int> {
  checked = reviewed(list)
  said_to_go(explain(checked, checked.queue[0]))
}

test "a run replaces the run before it, though the leaf after it is nearer to one that's alike" {
  list = scanned("1 2 3 4 2 3 4 5 6.", :backs_only).replace("w5", "w3").replace("w6a", "w4a")
  expect said_for(list) == [3, 4, 5, 6, 7, 8]
}

test "a leaf that has its number is replaced, though another that's alike is nearer" {
  list = scanned("1 2 3 4 5 6 2 7.", :backs_only).replace("w4", "w2").replace("w5a", "w3a")
  expect said_for(list) == [7, 8]
  expect said_for(with_folios(list, "- 2 - - - - 2")) == [3, 4]
}

// The real pages, in the order that comes of agreeing to a repair.
fn order_after(pages: [TruePage], repair: Repair) -> List<Int> {
  var manuscript = manuscript_of(pages)
  rule(edit manuscript, :accepted(repair))
  real_order(pages, manuscript)
}

test "when leaves are scanned straight again, either copy gives the real book" (
  seed: u32,
  habit: Habit,
) {
  var rng = random.new(seed)
  sound = sound_book(edit rng, Typist { habit, is_terse: true })
  real = sound.map(page => page.number)
  leaves = Book(manuscript_of(sound).scans).reading
  for end in 1..=leaves.size {
    count = min(rng.between(1, 3), end)

    // What's typed can't tell a leaf from one that's like it, and as near to its copy.
    near = leaves[max(end - 2 * count, 0)..min(end + count, leaves.size)]
    if near.any(leaf => near.count(other => are_copies_by_words(other, leaf)) > 1) { continue }
    pages = sound[..2 * end] + sound[2 * (end - count)..]
    checked = review(manuscript_of(pages))
    :repair(proposal) = checked.queue.first()?.advice else continue
    other = keeping_other_copies(checked.book, proposal.repair) else continue
    if order_after(pages, proposal.repair) == real { expect order_after(pages, other) == real }
  }
}

// The scans that a case says would go, where their names are numbers, as in "2–5 and 8–9".
fn said_to_go(reasoning: Str) -> List<Int> {
  spans = reasoning.cut_text("Keeping this copy instead would set ").1 else return []
  spans.words().list().flat_map(span => {
    (from, to) = span.cut_text("–")
    first = from.to_int() else return []
    last = to?.to_int() else first
    List.filled_by(last - first + 1, offset => first + offset)
  })
}

test "whatever the slips, it sets aside just the scans that its case said it would" (
  seed: u32,
  typist: Typist,
) {
  var rng = random.new(seed)
  var pages = spoiled_book(edit rng, typist)
  for slip in [Slip.went_back, :repeated_leaf] { make_slip(edit rng, edit pages, slip) }

  var manuscript = manuscript_of(pages)
  for _ in 0..8 {
    checked = review(manuscript)
    case = rng.choice(checked.queue) else break
    other = if case.advice is :repair(it) {
      keeping_other_copies(checked.book, it.repair)
    } else {
      none
    }

    manuscript.judgments.push(Judgment {
      ruling: other.map(it => Ruling.accepted(it)) else case.advised(),
    })

    spares = review(manuscript).book.set_aside[checked.book.set_aside.size..].list()
    gone = pages_of(spares).filter_map(page => page.scan.name.to_int()).sorted()
    expect said_to_go(explain(checked, case)) == if other is none { [] } else { gone }
  }
}

test "the other copy can be kept instead, in the right place" {
  book = book_of(wordy("1 2 3 2'"))
  other = keeping_other_copies(book, find_repeats(book.reading)[0].repair) else panic("none")
  repaired = book.after(other.steps) else panic("the steps can be taken")
  expect written(repaired.reading) == "1a 1b | 2a' 2b' | 3a 3b"
  expect written(repaired.set_aside) == "2a 2b"
}

test "of several later copies, the last is kept instead" (habit: Habit) {
  book = book_of(wordy("1 1' 1'' 2", habit))
  repair = Repair { fault: :repeated, steps: [:set_aside("1a'"), :set_aside("1a''")] }
  other = keeping_other_copies(book, repair) else panic("they're whole copies")
  expect book.after(other.steps).map(it => written(it.reading)) == "1a'' 1b'' | 2a 2b"
}
