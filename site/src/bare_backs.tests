// Repeats in lists that give only each front's opening words and each back's catchword.
import test_tabs { css }
import ./advice { reviewed }
import ./cataloger { agree, cases, open_list, order, rescans }
import ./focus { pages_of }
import ./keep_instead { keeping_other_copies }
import ./notation { scanned }
import ./repair { Repair }
import ./review { Review }

test "a repeated leaf is set aside, and doesn't hide a skipped one" with test_tabs {
  tab = open_list(scanned("1*3 2 2 3 5 6.", :bare_backs))
  expect cases(tab) == ["Repeated leaf: set 005–006 aside", "Skipped leaf: between 008 and 009"]
  expect tab.has_text(css(".reasoning"), "The same words are on 003 and 004.")
  expect tab.texts(css(".choices button"))
    == ["Set the repeat aside", "Keep this copy instead", "No, leave it"]
  agree(tab)
  agree(tab)
  expect rescans(tab) == ["Both sides of leaf 4 of gathering 1|between 008 and 009|w4a|w5a"]
}

test "a repeated opening is set aside" with test_tabs {
  tab = open_list(scanned("1*2 2a 1b 2 3 4.", :bare_backs))
  expect cases(tab) == ["Repeated leaf: set 003–004 aside"]
  agree(tab)
  expect cases(tab) == [] and order(tab) == "001 002 005 006 007 008 009 010"
}

test "leaves with no words at all aren't repeats" with test_tabs {
  tab = open_list(scanned("1*2 2.", :bare_backs) + "\n005|a\n006|b\n007|a\n008|b")
  expect tab.is_visible("No breaks were found")
}

test "a repeat isn't said to be of another back that has the same catchword" with test_tabs {
  tab = open_list(scanned("1*3 2 3 4 4 5 6.", :bare_backs).replace("w2a", "w5a"))
  expect tab.has_text(css(".reasoning"), "The same words are on 007 and 008.")
  tab.click("Keep this copy instead")
  expect cases(tab) == [] and order(tab) == "001 002 003 004 005 006 009 010 011 012 013 014"
}

test "a repeated opening doesn't cost the next back, though that has the same catchword"
    with test_tabs {
  list = scanned("1*2 2a 1b 2 3 4.", :bare_backs)
    .replace("a|w2a", "a|said he")
    .replace("a|w3a", "a|said she")
  tab = open_list(list.replace("w2a", "said").replace("w3a", "said"))

  // 005–006 look like a copy of 003–004 too, until those are set aside.
  expect cases(tab) == ["Repeated leaf: set 003–004 aside", "Odd sides: at 005 and 006"]
  agree(tab)
  expect cases(tab) == [] and order(tab) == "001 002 005 006 007 008 009 010"
}

// Every way of agreeing to each repeat that's proposed.
fn choices(checked: Review) -> List<Repair> {
  var found = List<Repair>()
  for case in checked.queue {
    if case.advice is :repair(proposal) and proposal.repair.fault == :repeated {
      found.push(proposal.repair)
      if keeping_other_copies(checked.book, proposal.repair) is some(other) { found.push(other) }
    }
  }

  found
}

type PagePosition = Int where 0 <= it <= 16
type Count = Int where 1 <= it <= 3

// The pages of eight leaves, which a last one follows that has no catchword.
const sound: List<Text> =
  List.filled_by(16, at => "{at / 2 + 1}{if at % 2 == 0 { "a" } else { "b" }}")

fn expect_same_choices(pages: [Text]) {
  in_full = reviewed(scanned(pages.join(" ")))
  bare = reviewed(scanned(pages.join(" "), :bare_backs))
  expect bare.queue.size == 1 and not choices(bare).is_empty()

  // With every word typed, a back-first copy after the end of the text is turned before it goes.
  expect choices(bare) == choices(in_full)
    or in_full.queue[0].advised() == :accepted(Repair { fault: :reversed, steps: [:turn("019")] })
}

test "going back any number of leaves or openings is proposed as with every word typed" (
  at: PagePosition,
  count: Count,
) {
  from = at - 2 * count
  if from >= 0 { expect_same_choices(sound[..at] + sound[from..] + ["9."]) }
}

test "so is a copy of any leaf, anywhere, and either way round" (
  of: PagePosition,
  at: PagePosition,
  is_back_first: Bool,
) {
  leaves = sound.chunks(2).list().map(sides => sides.join(" ")) + ["9."]
  number = of % 8 + 1
  spare = if is_back_first { "{number}b {number}a" } else { "{number}" }
  expect_same_choices(leaves[..at % 10] + [spare] + leaves[at % 10..])
}

// With so few words, many pages are alike by chance.
type Word = blank | said | then | king
type Sides = both | front_only | back_only

fn typed_word(word: Word) -> Str {
  if word == :blank { "" } else { word.name }
}

test "agreeing to a repeat leaves another scan with the words of each that's set aside" (
  leaves: List<(Word, Word, Word?, Sides)>,
) {
  var list = ""
  for at, (opening, catchword, on_back, sides) in leaves.first_items(8) {
    if sides != :back_only { list.add("{at}a|a|{typed_word(opening)}|\n") }
    if sides != :front_only {
      list.add("{at}b|b|{typed_word(on_back else Word.blank)}|{typed_word(catchword)}\n")
    }
  }

  for repair in choices(reviewed(list)) {
    book = reviewed(list, [:accepted(repair)]).book
    kept = pages_of(book.reading).map(page => (page.scan.opening, page.scan.catchword))
    spares = pages_of(book.set_aside).map(page => (page.scan.opening, page.scan.catchword))
    expect spares.all(words => kept.has(words) and words != ("", ""))

    // Catchwords alone show nothing.
    expect spares.any(words => words.0 != "")
  }
}
