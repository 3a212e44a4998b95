import csv
import random
import ./advice { agree_to_all, agree_to_first, book_of, decline_first, rule, scans_in, typed_in }
import ./breaks { find_breaks }
import ./excerpt { scans_near_gap, scans_near_repair }
import ./explanation { explain }
import ./focus { gatherings_in_question }
import ./gaps { Finding, Verdict }
import ./likely_books { Foliation, Typist, folio, manuscript_of, spoiled_book, write_folios }
import ./manuscript { Ruling, finding_of }
import ./notation { Habit, wordy, written }
import ./reports
import ./scans { Scan }

// The first scan of each case, with the name of its fault or its reason.
fn advice_by_scan(manuscript: Manuscript) -> List<Text> {
  review(manuscript).queue.map(case => {
    match case.advice {
      :repair(proposal) => "{case.first.from} {proposal.repair.fault.name}"
      :judge(reason) => "{case.first.from} {reason.name}"
    }
  })
}

fn settle_first(edit manuscript: Manuscript, verdict: Verdict) {
  rule(edit manuscript, :settled(Finding { gap: review(manuscript).queue[0].first, verdict }))
}

test "a repeated leaf doesn't hide a skipped one from its gathering's count" {
  manuscript = typed_in(wordy("1*2 1' 2 4 5*1."))
  expect advice_by_scan(manuscript) == ["1b repeated", "2b partner_present"]
}

test "the gap that a misplaced leaf leaves is part of its case" {
  var manuscript = typed_in(wordy("1 3 4 5 2 6."))
  expect advice_by_scan(manuscript) == ["1b misplaced"]
  agree_to_first(edit manuscript)
  expect advice_by_scan(manuscript) == []
  expect written(review(manuscript).book.reading).starts_with("1a 1b | 2a 2b | 3a")
  manuscript.reopen(0)
  expect advice_by_scan(manuscript) == ["1b misplaced"]
}

test "once a repair is declined, its breaks are judged one by one" {
  var manuscript = typed_in(wordy("1 3 4 5 2 6."))
  decline_first(edit manuscript)
  expect advice_by_scan(manuscript) == ["1b uncounted", "5b uncounted", "2b uncounted"]
}

test "if a gap is judged no fault, its gathering's shortfall is asked about" {
  var manuscript = typed_in(wordy("1*1 2 3*2 5 6 7*1."))
  settle_first(edit manuscript, :no_fault)
  expect advice_by_scan(manuscript) == ["3a unclear"]
  expect review(manuscript).queue[0].first.kind == :short_gathering
  settle_first(edit manuscript, :lost)
  expect advice_by_scan(manuscript) == []
  expect review(manuscript).in_force.size == 2
}

test "a rescan that's added at the end is moved into its gap, and the verdict lapses" {
  var manuscript = typed_in(wordy("1 3 4"))
  settle_first(edit manuscript, :skipped)
  manuscript.scans = scans_in(wordy("1 3 4 2"))
  expect advice_by_scan(manuscript) == ["4b misplaced"]
  agree_to_first(edit manuscript)
  expect review(manuscript).in_force.map(judgment => finding_of(judgment)) == [none]
}

test "a move is proposed even if it only comes to light after its breaks were judged" {
  var manuscript = typed_in(wordy("1 4 3 6 9 8 7 5 2 11 10 12."))
  _ = agree_to_all(edit manuscript)
  expect written(review(manuscript).book.reading).starts_with("1a 1b | 2a 2b | 3a 3b | 4a 4b | 5a")
  expect reports.rescan_list(review(manuscript)) == []
}

test "a repair whose leaf has been taken off the list is passed over" {
  var manuscript = typed_in(wordy("1 1' 2"))
  agree_to_first(edit manuscript)
  manuscript.scans = scans_in(wordy("1 2"))
  expect review(manuscript).in_force == []
}

test "a turn that would add breaks isn't proposed, or the next advice would be to undo it" {
  expect advice_by_scan(typed_in(wordy("1a:b 2b:a 3a")))
    == ["1a left_as_scanned", "3a side_skipped"]
}

test "side letters that were typed the wrong way round don't outweigh the catchwords" {
  expect advice_by_scan(typed_in(wordy("1 2a:b 2b:a 3."))) == ["2a text_runs_on", "2b text_runs_on"]
}

test "a leaf isn't both moved and set aside, which would leave its move with no diagram" {
  manuscript = typed_in(wordy("1a 1b:a 3b 1a':b 1a'' 4a"))
  expect_presentable(manuscript, review(manuscript))
}

test "however the leaves between the first and the last are shuffled, the advice orders them" (
  seed: u32,
  habit: Habit,
) {
  var rng = random.new(seed)
  var inner = List.filled_by(rng.between(2, 10), at => "{at + 2}")
  ending = "{inner.size + 2}."
  in_order = written(book_of(wordy("1 {inner.join(" ")} {ending}")).reading)
  rng.shuffle(edit inner)
  var manuscript = typed_in(wordy("1 {inner.join(" ")} {ending}", habit))
  for _ in 0..20 {
    case = review(manuscript).queue.first() else break
    rule(edit manuscript, case.advised())
  }

  expect written(review(manuscript).book.reading) == in_order
}

fn repairs_in(manuscript: Manuscript) -> List<Ruling> {
  review(manuscript).queue.filter(case => case.advice is :repair(_)).map(case => case.advised())
}

test "no verdicts leave the queue without a repair, while there's one to propose" (
  seed: u32,
  typist: Typist,
) {
  var rng = random.new(seed)
  var manuscript = manuscript_of(spoiled_book(edit rng, typist))
  has_repair = not repairs_in(manuscript).is_empty()
  for gap in find_breaks(review(manuscript).book.reading) {
    verdict: Verdict = if rng.chance(0.5) { :skipped } else { :no_fault }
    rule(edit manuscript, :settled(Finding { gap, verdict }))
  }

  // A catchword that has nothing missing no longer hides the copies in an overfull gathering.
  repairs = repairs_in(manuscript)
  if has_repair {
    expect not repairs.is_empty()
  } else {
    expect repairs.all(it => it is :accepted(repair) and repair.fault == :repeated)
    expect repairs.is_empty() or not is_all_skipped(manuscript)
  }
}

fn is_all_skipped(manuscript: Manuscript) -> Bool {
  manuscript.judgments.all(judgment => finding_of(judgment)?.verdict == Verdict.skipped)
}

type Small = Int where 1 <= it <= 5
type Choice = agree | refuse | set_aside | turn

// Any pages in any order, with any sides typed for them and gatherings marked anywhere.
fn jumble(pages: [(Small, Bool, Bool, Small?)]) -> Text {
  var notation = ""
  for index, (leaf, is_back, is_typed_back, sheets) in pages {
    (side, typed) = (if is_back { "b" } else { "a" }, if is_typed_back { "b" } else { "a" })
    notation.add("{leaf}{side}'{index}:{typed}*{sheets.map(it => "{it}") else ""} ")
  }

  notation
}

// Every case can be explained and drawn, and the file that comes out has each scan just once.
fn expect_presentable(manuscript: Manuscript, current: Review) {
  leaves = current.book.reading
  for case in current.queue {
    expect not explain(current, case).is_blank()
    expect not gatherings_in_question(current, case).is_empty()
    shown = match case.advice {
      :repair(proposal) => scans_near_repair(leaves, proposal)
      :judge(_) => scans_near_gap(leaves, case.first)
    }

    expect shown.has(case.first.from) and shown.has(case.first.to)
  }

  expect reports.rescan_list(current).all(rescan => not rescan.what.is_blank())
  exported = csv.rows(reports.reading_order_csv(current), ',')[1..].map(row => row[1])
  expect exported.sorted() == manuscript.scans.all.map(scan => scan.name).sorted()
}

test "whatever the list and the choices, following the advice empties the queue" (
  pages: List<(Small, Bool, Bool, Small?)>,
  habit: Habit,
  choices: List<Choice>,
) {
  expect_queue_to_empty(typed_in(wordy(jumble(pages.first_items(20)), habit)), choices)
}

test "so it does where the words are common, and some cells are blank" (
  seed: u32,
  typist: Typist,
  choices: List<Choice>,
) {
  var rng = random.new(seed)
  expect_queue_to_empty(manuscript_of(spoiled_book(edit rng, typist)), choices)
}

test "so it does however the leaves are numbered" (
  seed: u32,
  typist: Typist,
  foliation: Foliation,
  choices: List<Choice>,
) {
  var rng = random.new(seed)
  var pages = spoiled_book(edit rng, typist)
  write_folios(edit rng, edit pages, foliation)
  expect_queue_to_empty(manuscript_of(pages), choices)
}

test "so it does when stretches are scanned backwards, or skipped and scanned again" (
  seed: u32,
  typist: Typist,
  foliation: Foliation?,
  choices: List<Choice>,
) {
  var rng = random.new(seed)
  var pages = spoiled_book(edit rng, typist)
  for _ in 0..2 {
    start = rng.below(pages.size)
    end = min(start + rng.between(1, 8), pages.size)
    pages = if rng.chance(0.5) {
      pages[..start] + pages[start..end].reversed() + pages[end..]
    } else {
      pages[..start] + pages[min(start + 2, end)..end] + pages[max(start + rng.between(-2, 1), 0)..]
    }
  }

  if foliation is some(how) { write_folios(edit rng, edit pages, how) }
  expect_queue_to_empty(manuscript_of(pages), choices)
}

test "even in a jumbled list" (
  pages: List<(Small, Bool, Bool, Small?)>,
  numbers: List<(Small, Small)?>,
  habit: Habit,
  choices: List<Choice>,
) {
  var scans = scans_in(wordy(jumble(pages.first_items(20)), habit))
  for at, factors in numbers.first_items(scans.all.size) {
    scans.correct(at, Scan { ..scans.all[at], folio: factors.map(it => folio(it.0 * it.1)) })
  }

  expect_queue_to_empty(Manuscript { title: "", scans }, choices)
}

fn expect_queue_to_empty(take manuscript: Manuscript, choices: [Choice]) {
  for turn in 0..200 {
    current = review(manuscript)
    expect_presentable(manuscript, current)
    case = current.queue.first() else break
    leaf = Text(current.book.reading[turn % current.book.reading.size].name())
    rule(edit manuscript, match (choices.first_items(10).get(turn) else Choice.agree, case.advice) {
      (:refuse, :repair(proposal)) => :declined(proposal.repair)
      (:refuse, :judge(_)) => :settled(Finding { gap: case.first, verdict: :no_fault })
      (:set_aside, _) => :by_hand(:set_aside(leaf))
      (:turn, _) => :by_hand(:turn(leaf))
      (:agree, _) => case.advised()
    })
  }

  expect review(manuscript).queue == []
}
