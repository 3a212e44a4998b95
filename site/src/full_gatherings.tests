// Leaves that look alike in a gathering that has just its number of leaves.
import random
import test_tabs
import ./advice { typed_in }
import ./breaks { Break, Kind }
import ./cataloger { agree, cases, open_list, order }
import ./gaps { Finding }
import ./likely_books { Typist, manuscript_of, sound_book }
import ./manuscript { Ruling }
import ./notation { Habit, scanned }
import ./repair { Repair }
import ./review { review }

const full_and_alike = """
  001|a|in||2
  002|b||said
  003|a|said
  004|b||said
  005|a|said
  006|b||then
  007|a|then
  008|b
  """

test "neighbors that open with one common word aren't a repeat" with test_tabs {
  expect open_list(full_and_alike).is_visible("No breaks were found")
}

test "they still are if the sheets aren't typed, or if two words are the same" with test_tabs {
  list = each(full_and_alike.replace("||2", ""), full_and_alike.replace("a|said", "a|said he"))
  expect cases(open_list(list)).first() == "Repeated leaf: set 003–004 aside"
}

test "one word is enough where the gathering has a leaf too many" with test_tabs {
  tab = open_list(scanned("1*2 2a 1b 2 3 4.", :bare_backs))
  expect cases(tab) == ["Repeated leaf: set 003–004 aside"]
  agree(tab)
  expect cases(tab) == [] and order(tab) == "001 002 005 006 007 008 009 010"
}

// A side with no scan is a break, and one that setting its leaf aside would mend.
test "however alike its first words are, a full gathering has no repeat, even with a side skipped" (
  seed: u32,
  habit: Habit,
  leaves_blanks: Bool,
  skips_a_back: Bool,
) {
  var rng = random.new(seed)
  var pages = sound_book(edit rng, Typist { habit, leaves_blanks })
  words = List.filled_by(pages.size + 1, _ => if rng.chance(0.7) { "said" } else { "then" })
  if skips_a_back { _ = pages.remove(2 * rng.below(pages.size / 2 - 1) + 1) }
  for at in 0..pages.size {
    if pages[at].opens_with is not none { pages[at].scan.opening = words[at] }
    if pages[at].catchword is not none { pages[at].scan.catchword = words[at + 1] }
  }

  queue = review(manuscript_of(pages)).queue
  expect queue.map(case => case.first.kind) == if skips_a_back { [Kind.no_back] } else { [] }
  expect queue.all(case => case.advice is :judge(_))
}

test "what was judged about such leaves before stays in force" {
  repair = Repair { fault: :repeated, steps: [:set_aside("003")] }
  finding = Finding { gap: Break { kind: :seen_twice, from: "003", to: "004" }, verdict: :skipped }
  rulings =
    each([Ruling.accepted(repair)].list(), [Ruling.declined(repair), :settled(finding)].list())
  manuscript = typed_in(full_and_alike, rulings)
  expect review(manuscript).in_force == manuscript.judgments
}
