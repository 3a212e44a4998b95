// What becomes of a repeat that was agreed to, when either copy is changed afterwards.
import random
import test_tabs { css, role }
import ./advice { agree_to_first, reviewed, rule, scans_in, typed_in }
import ./cataloger { agree, cases, open_list, order }
import ./focus { pages_of }
import ./keep_instead { keeping_other_copies }
import ./likely_books { Typist, make_slip, manuscript_of, spoiled_book }
import ./likeness { is_copy }
import ./manuscript { Manuscript, Ruling }
import ./notation { scanned, written }
import ./review { review }
import ./scans { Scan }

test "a repeat comes back if the copy that was kept is removed, and goes again on Undo"
    with test_tabs {
  tab = open_list(scanned("1*2 2 2 3 4."))
  agree(tab)
  expect order(tab) == "001 002 003 004 007 008 009 010"
  tab.click(role(:tab, "Scans"))
  tab.click("Correct 004")
  tab.click("Remove")
  expect order(tab) == "001 002 003 005 006 007 008 009 010"
  expect cases(tab) == ["Repeated leaf: set 003 aside"] and tab.count(css(".judged")) == 0
  tab.click("Undo")
  expect order(tab) == "001 002 003 004 007 008 009 010"
}

test "so it does if that copy is corrected to other words, but not if only its vowels change" {
  list = scanned("1 2 2 3.")
  var manuscript = typed_in(list)
  agree_to_first(edit manuscript)
  manuscript.scans = scans_in(list.replace("003|a|w2a", "003|a|w2aَ"))
  expect written(review(manuscript).book.set_aside) == "005 006"
  manuscript.scans = scans_in(list.replace("003|a|w2a", "003|a|other"))
  expect review(manuscript).book.set_aside == [] and review(manuscript).in_force == []
}

test "and if the repeat itself is corrected to words of its own" {
  list = scanned("1 2 2 3.")
  var manuscript = typed_in(list)
  agree_to_first(edit manuscript)
  manuscript.scans = scans_in(list.replace("006|b|w2b", "006|b|other"))
  expect review(manuscript).book.set_aside == []
}

test "the copy that was kept can still be set aside by hand, and other repeats agreed to" {
  var manuscript = typed_in(scanned("1 2 2 3 4 4 5."))
  agree_to_first(edit manuscript)
  rule(edit manuscript, :by_hand(:set_aside("003")))
  rule(edit manuscript, review(manuscript).queue[1].advised())
  expect written(review(manuscript).book.set_aside) == "005 006 | 003 004 | 011 012"
}

// "said" is like both "said he" and "said she", which aren't like each other.
test "the copy that was kept isn't then called a repeat of a page with other words" {
  list = "1|a|said she|\n2|b|then|x\n3|a|said|\n4|b|then|x\n5|a|said he|\n6|b|then|x"
  checked = reviewed(list, [:accepted(Repair { fault: :repeated, steps: [:set_aside("5")] })])
  expect written(checked.book.set_aside) == "5 6"
  expect checked.queue.all(
    case => case.advised() != :accepted(Repair { fault: :repeated, steps: [:set_aside("3")] })
  )
}

type Row = Int where 0 <= it < 40

type Change = agree(Row) | keep_other(Row) | reopen(Row) | remove(Row) | retype(Row, as_on: Row)

fn make(edit manuscript: Manuscript, change: Change) {
  checked = review(manuscript)
  (queue, count) = (checked.queue, manuscript.scans.all.size)
  match change {
    :agree(at) => if not queue.is_empty() {
      agree_to(edit manuscript, queue[at % queue.size].advised())
    }
    :keep_other(at) => if queue.get(at % max(queue.size, 1))?.advice is some(:repair(proposal))
        and keeping_other_copies(checked.book, proposal.repair) is some(other) {
      agree_to(edit manuscript, :accepted(other))
    }
    :reopen(at) => if at % 4 < manuscript.judgments.size { manuscript.reopen(at % 4) }
    :remove(at) => if count > 0 { manuscript.scans.remove(at % count) }
    :retype(at, other) => if count > 0 {
      scan = Scan {
        ..manuscript.scans.all[at % count],
        opening: manuscript.scans.all[other % count].opening,
      }

      manuscript.scans.correct(at % count, scan) catch _ { panic("it keeps its name") }
    }
  }
}

fn agree_to(edit manuscript: Manuscript, ruling: Ruling) {
  before = review(manuscript).in_force.count(it => it.ruling == ruling)
  rule(edit manuscript, ruling)
  expect review(manuscript).in_force.count(it => it.ruling == ruling) == before + 1
}

test "whatever is corrected, removed or reopened, the reading order has every scan's words" (
  seed: u32,
  typist: Typist,
  changes: List<Change>,
) {
  var rng = random.new(seed)
  var pages = spoiled_book(edit rng, typist)
  for _ in 0..2 { make_slip(edit rng, edit pages, :repeated_leaf) }

  var manuscript = manuscript_of(pages)
  for change in [Change.agree(0), :agree(1), :keep_other(0)] + changes.first_items(12) {
    make(edit manuscript, change)
    book = review(manuscript).book
    kept = pages_of(book.reading)
    expect pages_of(book.set_aside)
      .all(spare => kept.any(page => is_copy(page, spare, by: :catchword)))
  }
}
