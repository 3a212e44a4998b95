// What becomes of the judgments when the list of scans changes under them.
import random { Rng }
import test_tabs { BrowserTab, css, open_blank_tab, role, wait }
import ./advice { rule, scans_in }
import ./cataloger { add_scan, agree, cases, open_list, order, rescans }
import ./focus { pages_of }
import ./likely_books { Typist, manuscript_of, spoiled_book }
import ./notation { Habit, scanned, wordy }
import ./reports { reading_order_csv, rescan_list_csv }
import ./review { review }

test "a verdict and its note outlast a correction of a scan's name" with test_tabs {
  tab = open_list(scanned("1*2 3 4."))
  tab.type("Note", "tight gutter")
  agree(tab)
  tab.click(role(:tab, "Scans"))
  tab.click("Correct 002")
  tab.type("Scan", "002.tif")
  tab.click("Save")
  expect cases(tab) == []
  expect rescans(tab) == ["Both sides of leaf 2 of gathering 1|between 002.tif and 003|w2a|w3a"]
  expect tab.is_visible("tight gutter")
}

test "a new scan isn't set aside for having the name of one that was removed" with test_tabs {
  tab = open_list(scanned("1*2 2 3 9."))
  tab.click(role(:tab, "Reading order"))
  tab.click("Rearrange 007")
  tab.click("Set it aside")
  tab.click(role(:tab, "Scans"))
  for name in ["008", "007"] {
    tab.click("Correct {name}")
    tab.click("Remove")
  }

  tab.click("Add scans")
  expect tab.value("Scan") == "007"
  add_scan(tab, "007", "w4a", "w4b")
  add_scan(tab, "008", "w4b", "")
  tab.click("Close")
  expect order(tab) == "001 002 003 004 005 006 007 008" and cases(tab) == []
}

test "a back that was moved by hand stays there when its front is rescanned" with test_tabs {
  tab = open_list("1|a\n2|b\n4|b\n5|a\n6|b")
  agree(tab)
  tab.click(role(:tab, "Reading order"))
  tab.click("Rearrange 4")
  tab.type("Or move it", "start")
  tab.click("At the start")
  tab.click("Move")
  tab.click(role(:tab, "Rescan list"))
  tab.click("Insert the new scans: the front of 4")
  add_scan(tab, "3", "", "")
  tab.click("Close")
  expect order(tab) == "3 4 1 2 5 6"
}

fn move_by_hand(tab: BrowserTab, scan: Str, after: Str) {
  tab.click(role(:tab, "Reading order"))
  tab.click("Rearrange {scan}")
  tab.type("Or move it", after)
  tab.press("enter")
  tab.click("Move")
  wait(1s)
}

test "reopening the first of two identical moves leaves the last" with test_tabs {
  tab = open_list(scanned("1*2 2 3 4."))
  for after in ["006", "008", "006"] { move_by_hand(tab, "003", after) }

  tab.click(role(:tab, "Breaks"))
  tab.click(css(".judged li:first-child button"))
  expect tab.texts(css(".judged small"))
    == ["put 003–004 after 007–008", "put 003–004 after 005–006"]
  expect order(tab) == "001 002 005 006 003 004 007 008"
}

// Each judgment has a twin, and those about the scan "gone" have lapsed, so they aren't listed.
test "Reopen takes away the judgment that was chosen, and no other" with test_tabs {
  kinds: List<Step> = [:turn("gone"), :turn("1a"), :move("2a", "2a", "3a"), :move("2a", "2a", none)]
  judgments = (kinds + kinds).map(step => Judgment { ruling: :by_hand(step) })
  manuscript = Manuscript { title: "", scans: scans_in(wordy("1 2 3 4.")), judgments }
  tab = open_blank_tab()
  tab.store(:local, "manuscript", json.encode(manuscript))
  tab.visit("/")
  for row, at in [1, 2, 3, 5, 6, 7] {
    tab.click(css(".judged li:nth-child({row + 1}) button"))
    left = Manuscript { ..manuscript, judgments: judgments[..at] + judgments[at + 1..] }
    expect tab.stored(:local, "manuscript") == json.encode(left)
    wait(1s)
    tab.click("Undo")
  }
}

// Agrees with some cases, declines some repairs, and rearranges some leaves by hand.
pub fn judge_at_random(edit rng: Rng, edit manuscript: Manuscript) {
  for turn in 0..6 {
    checked = review(manuscript)
    leaves = checked.book.reading.map(leaf => Text(leaf.name()))
    leaf = rng.choice(leaves) else return
    var rulings: List<Ruling> = [
      :by_hand(:turn(leaf)),
      :by_hand(:set_aside(leaf)),
      :by_hand(:move(leaf, leaf, rng.choice(leaves.filter(it => it != leaf)))),
    ]

    for case in checked.queue {
      rulings.push(case.advised())
      if case.advice is :repair(proposal) { rulings.push(:declined(proposal.repair)) }
    }

    ruling = rng.choice(rulings) else panic("there are some")
    manuscript.judgments.push(Judgment { ruling, note: "note {turn}" })
  }
}

fn all_that_comes_out(manuscript: Manuscript) -> Text {
  checked = review(manuscript)
  notes = checked.in_force.map(judgment => judgment.note).join(",")
  "{reading_order_csv(checked)}{rescan_list_csv(checked)}{notes} {checked.queue.size}"
}

test "whatever has been judged, renaming a scan changes nothing but its name" (
  seed: u32,
  typist: Typist,
) {
  var rng = random.new(seed)
  var manuscript = manuscript_of(spoiled_book(edit rng, typist))
  judge_at_random(edit rng, edit manuscript)
  before = all_that_comes_out(manuscript)
  at = rng.below(manuscript.scans.all.size)
  scan = manuscript.scans.all[at]
  manuscript.correct(at, Scan { ..scan, name: "renamed" })
  expect all_that_comes_out(manuscript).replace("renamed", scan.name) == before
}

type Number = Int where 1 <= it <= 5

test "however the leaves were moved, inserting a missing front leaves them in that order" (
  lone: Number,
  moves: List<(Number, Number?)>,
  habit: Habit,
) {
  sound = scans_in(wordy("1 2 3 4 5.", habit))
  var manuscript = Manuscript { title: "", scans: sound }
  manuscript.scans.remove(2 * lone - 2)
  names = review(manuscript).book.reading.map(leaf => Text(leaf.name()))
  for (moved, after) in moves.first_items(4) {
    (name, place) = (names[moved - 1], after.map(it => names[it - 1]))
    rule(edit manuscript, :by_hand(:move(name, name, place)))
  }

  before = pages_of(review(manuscript).book.reading).map(page => page.scan.name).join(" ")
  manuscript.insert(2 * lone - 2, sound.all[2 * lone - 2])
  expect pages_of(review(manuscript).book.reading).map(page => page.scan.name).join(" ")
    == before.replace("{lone}b", "{lone}a {lone}b")
}
