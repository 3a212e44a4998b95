// Gatherings that have more leaves than their sheets can hold, though no catchword fails.
import random
import test_tabs { css }
import ./advice { reviewed, rule, typed_in }
import ./book { Step }
import ./cataloger { agree, cases, drawn, open_list, order, rescans }
import ./gaps { Finding }
import ./likely_books { Typist, manuscript_of, spoiled_book }
import ./manuscript { Judgment, finding_of }
import ./notation { Habit, UpToThree, scanned }
import ./review { review }

test "the last two leaves were scanned twice, and the copies are set aside" with test_tabs {
  tab = open_list(scanned("1*2 2 3 4. 3 4."))
  expect cases(tab) == ["Repeated leaf: set 009–012 aside"]
  expect tab.has_text(css(".reasoning"), "The same words are on 005, 006, 007 and 008.")
  agree(tab)
  expect cases(tab) == [] and order(tab) == "001 002 003 004 005 006 007 008"
}

test "with bare backs the last scan has no words, so the count is asked about" with test_tabs {
  tab = open_list(scanned("1*2 2 3 4. 3 4.", :bare_backs))
  expect cases(tab) == ["Too many leaves: in the gathering from 001 to 012"]
  expect tab.has_text(css(".reasoning"), "Gathering 1 has 6 leaves, and 2 sheets can hold 4.")
}

test "a leaf too many is one case, which can't be an old loss" with test_tabs {
  tab = open_list(scanned("1*2 2 3 4 5 6*2 7 8 9."))
  expect cases(tab) == ["Too many leaves: in the gathering from 001 to 010"]
  expect tab.texts(css(".reasoning")) == [
    "Gathering 1 has 5 leaves, and 2 sheets can hold 4. A leaf may have been added, or scanned twice.",
  ]
  expect drawn(tab) == "001 002 003 004 005 006 007 008 009 010"
  expect tab.texts(css(".choices button")) == ["Skipped: rescan", "Nothing missing"]
  expect tab.texts(css(".choices .primary")) == ["Nothing missing"]
  agree(tab)
  tab.reload()
  expect cases(tab) == [] and tab.texts(css(".judged strong")) == ["Nothing missing"]
  tab.click("Reopen: in the gathering from 001 to 010")
  tab.click("Skipped: rescan")
  expect rescans(tab) == ["The whole gathering|in the gathering from 001 to 010||"]
}

test "if the repeat is declined, the count is asked about" with test_tabs {
  tab = open_list(scanned("1*2 2 3 4. 3 4."))
  tab.click("No, leave it")
  expect cases(tab) == ["Too many leaves: in the gathering from 001 to 012"]
}

test "words that come twice, and can't be called a repeat, are part of that one case"
    with test_tabs {
  tab = open_list(scanned("1*2 2 3 4. 4.", :bare_backs).replace("a|w4a", "a|w4a and more"))
  expect cases(tab) == ["Too many leaves: in the gathering from 001 to 010"]
  expect tab.has_text(css(".reasoning"), "The words on 009 and 010 are on other scans too.")
}

test "a gap at the end of the gathering is judged before its count" with test_tabs {
  tab = open_list(scanned("1*2 2 3 4 5 7*2 8 9."))
  expect cases(tab) == ["Skipped or lost: between 010 and 011"]
  agree(tab)
  expect cases(tab) == ["Too many leaves: in the gathering from 001 to 010"]
}

test "a gap inside the gathering is its only case" with test_tabs {
  tab = open_list(scanned("1*2 2 4 5 6."))
  agree(tab)
  expect cases(tab) == []
}

test "three leaves too many mean that a mark was left out" with test_tabs {
  expect open_list(scanned("1*2 2 3 4 5 6 7 8*1 9.")).is_visible("No breaks were found")
}

type Extra = Int where 0 <= it <= 3

test "each gathering with one or two leaves added is one case, and no other is" (
  plan: List<(UpToThree, Extra)>,
  habit: Habit,
) {
  var leaves = List<Text>(), expected = List<(Text, Text)>()
  for (sheets, extra) in plan.first_items(5) {
    first = leaves.size
    leaves.push("{first + 1}*{sheets}")
    while leaves.size < first + 2 * sheets + extra { leaves.push("{leaves.size + 1}") }
    if extra is 1 | 2 {
      expected.push(((2 * first + 1).zero_pad(3), (2 * leaves.size).zero_pad(3)))
    }
  }

  if edit leaves.last() is some(last) { last.add(".") }
  queue = reviewed(scanned(leaves.join(" "), habit)).queue
  expect queue.map(case => (case.first.from, case.first.to)) == expected
  expect queue.all(case => case.advice is :judge(reason) and reason.verdict == :no_fault)
}

// The leaves before a copy and the copies themselves have no catchwords, so none fails.
test "any one or two later copies in a gathering are set aside, on one opening word" (
  seed: u32,
  has_front_catchwords: Bool,
) {
  var rng = random.new(seed)
  size = 2 * rng.between(1, 4)
  var numbers = List.filled_by(size, at => at + 1)
  for _ in 0..rng.between(1, 2) {
    of = rng.below(numbers.size)
    numbers.insert(rng.between(of + 1, numbers.size), numbers[of])
  }

  is_copy = List.filled_by(numbers.size, at => numbers[..at].has(numbers[at]))
  leaves = List.filled_by(numbers.size, at => {
    is_bare = List.filled_by(numbers.size, it => it).any(it => {
      numbers[it] == numbers[at] and numbers.get(it + 1) != numbers[at] + 1
    })

    "{numbers[at]}{if at == 0 { "*{size / 2}" } else { "" }}{if is_bare { "." } else { "" }}"
  })

  habit: Habit = if has_front_catchwords { :every_page } else { :backs_only }
  var manuscript = typed_in(scanned(leaves.join(" "), habit))
  for _ in 0..is_copy.count(it => it) {
    case = review(manuscript).queue.first() else break
    expect case.advice is :repair(proposal) and proposal.repair.fault == :repeated
    rule(edit manuscript, case.advised())
  }

  expect review(manuscript).queue == []
  kept = review(manuscript).book.reading.map(leaf => leaf.first.scan.opening)
  sound = List.filled_by(size, at => "w{at + 1}a")
  expect kept.sorted() == sound

  // With no catchword to go by, a run of repeats may go on into the first scans of another leaf.
  if numbers.size == size + 1 { expect kept == sound }
}

fn set_aside_by(notation: Str) -> List<List<Step>> {
  reviewed(scanned(notation)).queue.map(case => case.advised().steps())
}

test "the copy that a catchword calls for is the one that stays" {
  expect set_aside_by("1*2 2. 4. 3 4.") == [[:set_aside("005")]]
  expect set_aside_by("1*2 2. 4. 3 4. 5*1 6.") == [[:set_aside("005")]]
}

test "two copies that are apart are two cases, but one copy doesn't explain two extra leaves" {
  expect set_aside_by("1*2. 2. 1. 3. 2. 4.") == [[:set_aside("005")], [:set_aside("009")]]
  expect set_aside_by("1*2. 2. 1. 3. 4. 5.") == [[]]
}

test "no more leaves are set aside than there are too many" {
  expect set_aside_by("1*2. 2. 1. 3. 2.") == [[:set_aside("009")]]
}

// This counts from one typed mark to the next, and doesn't go by the diagrams. Every repair is
// declined, so the marks stay where they are.
test "whatever the slips, a gathering with leaves too many has a verdict before all is well" (
  seed: u32,
  typist: Typist,
) {
  var rng = random.new(seed)
  var manuscript = manuscript_of(spoiled_book(edit rng, typist))
  while review(manuscript).queue.first() is some(case) {
    manuscript.judgments.push(Judgment {
      ruling: match case.advice {
        :repair(proposal) => :declined(proposal.repair)
        :judge(_) => :settled(Finding { gap: case.first, verdict: :no_fault })
      },
    })
  }

  checked = review(manuscript)
  leaves = checked.book.reading
  marks = leaves.map(leaf => leaf.first.scan.sheets else leaf.second?.scan.sheets)
  for start, mark in marks {
    sheets = mark else continue
    later = marks[start + 1..]
    own = leaves[start..=start + (later.find_where(it => it is not none) else later.size)]
    if own.size - 2 * sheets is not 1 | 2 { continue }
    expect checked.in_force.filter_map(judgment => finding_of(judgment)).any(it => {
      own.any(leaf => leaf.has_scan(it.gap.from)) and own.any(leaf => leaf.has_scan(it.gap.to))
    })
  }
}
