// Leaves that were skipped, and then scanned at the end of the job.
import random { Rng }
import test_tabs { BrowserTab, css, open_tab, role }
import ./advice { agree_to_all, book_of, decline_first, reviewed, rule, scans_in, typed_in }
import ./book { Book }
import ./breaks { Kind }
import ./cataloger { add_scan, agree, cases, follow_advice, open_list, order, rescans }
import ./gaps { Finding, Verdict }
import ./likely_books { Typist, manuscript_of, spoiled_book }
import ./manuscript { Manuscript, Ruling }
import ./notation { Habit, scanned, wordy }
import ./progress { is_progress }
import ./reports { rescan_list }
import ./review { review }
import ./scans { Scan }

test "a leaf that's added after the colophon is moved into its judged gap" with test_tabs {
  tab = open_tab("/")
  for _ in 0..8 { agree(tab) }

  tab.click(role(:tab, "Scans"))
  tab.click("Add scans")
  add_scan(tab, "059", "فلما سمع", "زيد")
  add_scan(tab, "060", "زيد قال", "ثم")
  tab.click("Close")
  expect cases(tab) == ["Misplaced leaf: put 059–060 after 003–004"]
  agree(tab)
  expect cases(tab) == [] and not tab.texts(css(".judged small")).has("between 004 and 005")
  expect order(tab).contains("004 059 060 005") and order(tab).ends_with("058")
  expect rescans(tab).map(entry => Text(entry.split('|').list()[1])) == ["between 049 and 050"]
}

test "so is one that's followed by a blank leaf, which leaves no break open" with test_tabs {
  tab = open_list(scanned("1*2 3 4."))
  agree(tab)
  tab.click(role(:tab, "Scans"))
  tab.click("Add scans")
  for (name, opening, catchword) in [
    ("007", "w2a", ""), ("008", "", "w3a"), ("009", "", ""), ("010", "", ""),
  ] {
    add_scan(tab, name, opening, catchword)
  }

  tab.click("Close")
  expect cases(tab) == ["Misplaced leaf: put 007–008 after 001–002"]
}

test "two leaves at the end are both moved, and no verdict is proposed first" with test_tabs {
  tab = open_list(scanned("1*4 3 4 6 7 8. 5 2"))
  moves: List<Text> = [
    "Misplaced leaf: put 015–016 after 001–002",
    "Misplaced leaf: put 013–014 after 005–006",
  ]
  expect cases(tab) == moves
  agree(tab)
  expect cases(tab) == moves[1..]
  agree(tab)
  expect cases(tab) == [] and rescans(tab) == []
  expect order(tab) == "001 002 015 016 003 004 005 006 013 014 007 008 009 010 011 012"
}

test "two neighbors that were caught up in the wrong order are moved into their gap"
    with test_tabs {
  tab = open_list(scanned("1*3 2 5 6. 4 3", each(Habit.every_page, :bare_backs)))
  expect follow_advice(tab) == ["Misplaced leaf"]
  expect order(tab) == "001 002 003 004 011 012 009 010 005 006 007 008" and rescans(tab) == []
}

test "so are three" with test_tabs {
  tab = open_list(scanned("1*4 2 6 7 8. 5 3 4", each(Habit.every_page, :bare_backs)))
  expect follow_advice(tab) == ["Misplaced leaf"]
  expect order(tab) == "001 002 003 004 013 014 015 016 011 012 005 006 007 008 009 010"
  expect rescans(tab) == []
}

type Inner = Int where 2 <= it <= 23
type Pick = Int where 0 <= it < 11

// Some leaves of a book of 24, of which no two are neighbors, so each fits its gap on both sides.
fn apart(numbers: [Inner]) -> List<Int> {
  var kept = List<Int>()
  for number in numbers {
    if kept.all(other => (other - number).abs() > 1) { kept.push(number) }
  }

  kept
}

fn leaves_numbered(numbers: [Int]) -> Text {
  numbers.map(n => "{n}{if n % 8 == 1 { "*4" } else if n == 24 { "." } else { "" }}").join(" ")
}

const all_leaves = List.filled_by(24, at => at + 1)

// The book is scanned without the `late` leaves, some of its gaps are judged, and then those leaves
// are scanned, perhaps with a blank one after them.
fn caught_up(late: [Int], verdicts: [Verdict?], has_blank: Bool, habit: Habit) -> Manuscript {
  early = all_leaves.filter(number => not late.has(number))
  var manuscript = typed_in(wordy(leaves_numbered(early), habit))
  for at, case in review(manuscript).queue {
    verdict = verdicts.get(at) else break
    finding = Finding { gap: case.first, verdict: verdict else continue }
    rule(edit manuscript, :settled(finding))
  }

  var list = wordy(leaves_numbered(early + late), habit)
  if has_blank { list.add("\nfront|a\nback|b") }
  Manuscript { ..manuscript, scans: scans_in(list) }
}

test "any leaves at the end are moved into their gaps, in any order, whatever was judged" (
  numbers: List<Inner>,
  verdicts: List<Verdict?>,
  has_blank: Bool,
  picks: List<Pick>,
  habit: Habit,
) {
  late = apart(numbers)
  var manuscript = caught_up(late, verdicts, has_blank, habit)
  for turn in 0..late.size {
    queue = review(manuscript).queue
    expect queue.size == late.size - turn
    for case in queue {
      expect case.advice is :repair(proposal)
        and late.any(it => proposal.repair.steps == [:move("{it}a", "{it}a", "{it - 1}a")])
    }

    case = queue[(picks.get(turn) else 0) % queue.size]
    rule(edit manuscript, case.advised())
  }

  checked = review(manuscript)

  // The blank leaf is one too many for the last gathering.
  expect checked.queue.map(case => case.first.kind)
    == if has_blank { [Kind.long_gathering] } else { [] }
  expect rescan_list(checked) == []
  expect checked.in_force.all(judgment => judgment.ruling is :accepted(_))
  expect checked.book.reading[..24].map(leaf => Text(leaf.name())) == all_leaves.map(it => "{it}a")
}

test "a move that was declined isn't proposed again, while the others are made" (
  numbers: List<Inner>,
  verdicts: List<Verdict?>,
  pick: Pick,
  habit: Habit,
) {
  late = apart(numbers)
  if late.is_empty() { return }
  var manuscript = caught_up(late, verdicts, false, habit)
  queue = review(manuscript).queue
  :accepted(refused) = queue[pick % queue.size].advised() else panic("only moves are proposed")
  rule(edit manuscript, :declined(refused))
  for _ in 0..30 {
    case = review(manuscript).queue.first() else break
    rule(edit manuscript, case.advised())
  }

  checked = review(manuscript)
  expect checked.queue == []
  expect checked.in_force.count(judgment => judgment.ruling is :accepted(_)) == late.size - 1
  expect refused.steps is [:move(name, _, _)] and checked.book.reading[23].name() == name
}

// Some leaves, most of them neighbors, in any order.
fn any_leaves(edit rng: Rng) -> List<Int> {
  share = rng.choice([0.2, 0.5, 0.8]) else 0.5
  var late = all_leaves[1..23].filter(_ => rng.chance(share))
  rng.shuffle(edit late)
  late
}

fn without_colophon(take manuscript: Manuscript) -> Manuscript {
  at = manuscript.scans.position_of("24b") else panic("it's in the list")
  manuscript.correct(at, Scan { ..manuscript.scans.all[at], catchword: "more" })
  manuscript
}

test "whichever leaves are at the end, in any order, each gap gets its own in one move" (
  seed: u32,
  verdicts: List<Verdict?>,
  has_blank: Bool,
  has_colophon: Bool,
  habit: Habit,
) {
  var rng = random.new(seed)
  late = any_leaves(edit rng)
  var manuscript = caught_up(late, verdicts, has_blank, habit)
  if not has_colophon { manuscript = without_colophon(manuscript) }
  gaps = late.count(number => not late.has(number - 1))
  for turn in 0..gaps {
    queue = review(manuscript).queue
    moves = queue.filter(case => case.advice is :repair(_))
    expect moves.size == gaps - turn

    // Only the end of the text is left to be asked about.
    expect queue.all(
      case => moves.has(case)
        or (not has_colophon and case.first.from == "24b")
        or case.first.kind == :long_gathering
    )
    case = rng.choice(moves) else panic("there's a move for each gap")
    rule(edit manuscript, case.advised())
  }

  checked = review(manuscript)
  expect checked.book.reading[..24].map(leaf => Text(leaf.name())) == all_leaves.map(it => "{it}a")
  expect rescan_list(checked) == []
}

test "if a gap's leaves are declined, it isn't filled later, while the other gaps are" (
  seed: u32,
  habit: Habit,
) {
  var rng = random.new(seed)
  var late: List<Int> = [3, 4, 7, 8, 11, 14, 15]
  rng.shuffle(edit late)
  var manuscript = caught_up(late, [], false, habit)
  decline_first(edit manuscript)
  _ = agree_to_all(edit manuscript)
  expect review(manuscript).book.reading[..22].map(leaf => Text(leaf.name()))
    == all_leaves.filter(it => it is not 3 | 4).map(it => "{it}a")
}

fn moves_for(list: Str, rulings: [Ruling] = []) -> List<List<Step>> {
  queue = reviewed(list, rulings).queue
  queue.filter(case => case.advice is :repair(_)).map(case => case.advised().steps())
}

test "a declined gap isn't offered all the leaves that were scanned between its own" {
  list = scanned("1 2 5 6 9 10. 3 7 8 4")
  [refused, other] = moves_for(list) else panic("there are two gaps")
  declined = Ruling.declined(Repair { fault: :misplaced, steps: refused })
  expect moves_for(list, [declined]) == [other]
}

test "a last leaf that was scanned too soon is the one that moves, unless that's declined" {
  repair = Repair { fault: :misplaced, steps: [:move("005", "005", "011")] }
  expect moves_for(scanned("1 2 6. 3 4 5")) == [repair.steps]
  expect moves_for(scanned("1 2 6. 3 4 5"), [:declined(repair)]) == []
}

test "a gap gets all of its leaves, though they open with the same word" {
  list = scanned("1 2 6 7. 5 3 4").replace("w3a", "said").replace("w5a", "said")
  expect moves_for(list) == [[:move("011", "013", "003"), :move("009", "009", "013")]]
}

test "two gaps that open with the same word each get their own leaves" {
  list = scanned("1 4 7 8. 6 3 5 2").replace("w2a", "said").replace("w5a", "said")
  expect moves_for(list) == [
    [:move("015", "015", "001"), :move("011", "011", "015")],
    [:move("013", "013", "003"), :move("009", "009", "013")],
  ]
}

test "leaves that fit two gaps, or fit on one side, or are in the text, aren't moved together" {
  two_gaps = scanned("1 4 5 8 9. 3 2").replace("w6a", "w2a").replace("w8a", "w4a")
  expect find_latecomers(book_of(two_gaps).reading) == []
  expect moves_for(scanned("1 5 6. 3 2")) == []
  expect moves_for(scanned("1 4. 5 6 7 8 9").replace("w2a", "w6a").replace("w4a", "w8a")) == []
}

test "a leaf that fits on one side doesn't keep others from their gap" {
  expect moves_for(scanned("1 4 5 8 9. 3 2 6"))
    == [[:move("013", "013", "001"), :move("011", "011", "013")]]
}

test "late leaves that fit a gap by chance aren't moved, if more catchwords would then fail" {
  var rng = random.new(3251899271)
  pages = spoiled_book(edit rng, Typist { habit: :every_page, is_terse: true })
  book = Book(manuscript_of(pages).scans)
  for filler in find_latecomers(book.reading) {
    next = book.after(filler.move.repair.steps) else panic("a repair is unusable")
    expect is_progress(book.reading, next.reading, true)
  }
}
