import random
import ./advice { book_of }
import ./breaks { Kind, break_at_end, find_breaks, flaw_of }
import ./likely_books { Typist, manuscript_of, spoiled_book }
import ./notation { Habit, scanned, wordy, written }
import ./progress { is_progress }
import ./repair { link }

// Says what's proposed, and which leaves result if it's all accepted.
fn outcome(notation: Str, habit: Habit) -> Text {
  book = book_of(wordy(notation, habit))
  repairs = propose(book).map(proposal => proposal.repair)
  repaired = book.after(repairs.flat_map(repair => repair.steps)) else panic("a repair is unusable")
  "{repairs.map(repair => Text(repair.fault.name)).join(", ")}: {written(repaired.reading)}"
}

const three = "1a 1b | 2a 2b | 3a 3b"
const five = "1a 1b | 2a 2b | 3a 3b | 4a 4b | 5a 5b"

test "a reversed leaf is turned, however its sides were typed" (habit: Habit) {
  expect outcome("1 2b:a 2a:b 3", habit) == "reversed: {three}"
  expect outcome("1 2b 2a 3", habit) == "reversed: {three}"
  expect outcome("1b:a 1a:b 2 3", habit) == "reversed: {three}"
  expect outcome("1 2 3b:a 3a:b", habit) == "reversed: {three}"
}

test "a misplaced leaf goes back, from anywhere in the book" (habit: Habit) {
  expect outcome("1 4 2 3 5", habit) == "misplaced: {five}"
  expect outcome("1 3 4 5 2", habit) == "misplaced: {five}"
  expect outcome("2 3 1 4 5", habit) == "misplaced: {five}"
  expect outcome("1 4 5 2 3", habit) == "misplaced: {five}"
  expect outcome("1 4b:a 4a:b 2 3 5", habit) == "misplaced: {five}"
  expect outcome("5 1 2 3 4", habit) == "misplaced: {five}"
  expect outcome("5b:a 5a:b 1 2 3 4", habit) == "misplaced: {five}"
}

test "it's the one stray leaf that moves, and not the leaves that it passes" (habit: Habit) {
  proposals = propose(book_of(wordy("1 4 2 3 5", habit)))
  expect proposals.map(it => it.repair.steps) == [[:move("4a", "4a", "3a")]]
  expect proposals[0].breaks.map(it => it.from) == ["1b", "4b", "3b"]
}

test "two leaves that are in each other's places are exchanged" (habit: Habit) {
  expect outcome("1 4 3 2 5", habit) == "exchanged: {five}"
}

test "nothing is moved for a gap, or for one word that happens to fit" (habit: Habit) {
  expect outcome("1 3 5", habit) == ": 1a 1b | 3a 3b | 5a 5b"
  expect outcome("1a 1b=w5a 3 5", habit) == ": 1a 1b | 3a 3b | 5a 5b"
}

test "two copies of a page are never both proposed as repeats" (habit: Habit) {
  expect outcome("1a 1b:a 1a'", habit) == "repeated: 1a | 1b"
}

test "a repair that was declined isn't proposed again" {
  book = book_of(wordy("1 2b:a 2a:b 3"))
  expect propose(book, Precedents { declined: [propose(book)[0].repair] }) == []
}

type LeafPosition = Int where 0 <= it < 8

type LeafSlip =
  | repeat(LeafPosition, LeafPosition)
  | flip(LeafPosition)
  | shift(LeafPosition, LeafPosition)
  | shift_flipped(LeafPosition, LeafPosition)

// Eight leaves, spoiled by some slips.
fn spoiled(slips: [LeafSlip]) -> Text {
  var leaves = List.filled_by(8, at => (at + 1, false, Text("")))
  for count, slip in slips {
    match slip {
      :repeat(from, to) => leaves.insert(to, (leaves[from].0, false, "'".repeat(count + 1)))
      :flip(at) => leaves[at].1 = not leaves[at].1
      :shift(from, to) => leaves.insert(to, leaves.remove(from))
      :shift_flipped(from, to) => {
        leaves[from].1 = not leaves[from].1
        leaves.insert(to, leaves.remove(from))
      }
    }
  }

  leaves
    .map(((number, is_flipped, mark)) => {
      (front, back) = ("{number}a{mark}", "{number}b{mark}")
      if is_flipped { "{back}:a {front}:b" } else { "{front} {back}" }
    })
    .join(" ")
}

test "any one slip is put right" (slip: LeafSlip, habit: Habit) {
  sound = written(book_of(wordy(spoiled([]))).reading)
  expect outcome(spoiled([slip]), habit).replace("'", "").ends_with(": {sound}")
}

test "leaves after the end of the text go to the start, or are set aside" (habit: Habit) {
  expect outcome("2 3. 1", habit) == "misplaced: {three}"
  expect outcome("3. 1 2", habit) == "misplaced: {three}"
  expect outcome("1 2 3. 1' 2'", habit) == "repeated: {three}"
  expect outcome("2. 3. 1", habit) == ": 2a 2b | 3a 3b | 1a 1b"
}

test "every proposal leaves fewer breaks, or trades one for the ending, and keeps each page" (
  slips: List<LeafSlip>,
  habit: Habit,
  has_ending: Bool,
) {
  list = wordy(spoiled(slips.first_items(6)), habit)
  book = book_of(if has_ending { list.replace("w9a", "") } else { list })
  for proposal in propose(book) {
    repaired = book.after(proposal.repair.steps) else panic("a repair is unusable")
    left = find_breaks(repaired.reading).count(it => it.kind != :seen_twice)
    found = find_breaks(book.reading).size
    expect left < found or (left == found and uncovers_end(book, repaired))
    for number in 1..=8 { expect written(repaired.reading).contains("{number}a") }
  }
}

test "a last leaf is turned even if its catchword then leads nowhere, so that it's asked about" {
  expect outcome("1 2b:a 2a:b", :bare_backs) == "reversed: 1a 1b | 2a 2b"
  expect outcome("1 3b 3a", :bare_backs) == "reversed: 1a 1b | 3a 3b"
}

fn uncovers_end(before: Book, after: Book) -> Bool {
  break_at_end(before.reading) is none and break_at_end(after.reading) is not none
}

fn failing_catchwords(book: Book) -> Int {
  find_breaks(book.reading).count(it => it.kind is not :seen_twice | :past_the_end)
}

// The flaws that the queue would show, with those that a leaf's own break hides.
fn flaws_shown(book: Book) -> Int {
  find_breaks(book.reading).count(it => it.kind != :seen_twice)
    + book.reading.count(leaf => flaw_of(leaf) == Kind.back_first and leaf.inner_link() == :differs)
}

// A repair that didn't work would just not be proposed, so this tries all that the searches find.
test "every repair that's found can be carried out, and mends as many breaks as was reckoned" (
  seed: u32,
  typist: Typist,
) {
  var rng = random.new(seed)
  book = Book(manuscript_of(spoiled_book(edit rng, typist)).scans)
  leaves = book.reading
  fillers = (find_latecomers(leaves) + find_fillers(leaves)).map(filler => filler.move)
  turns = find_backward_runs(leaves) + find_reversed(leaves)
  repeats = find_repeats(leaves) + find_first_attempts(leaves, [])
  for candidate in repeats + turns + find_misplaced(leaves) + fillers {
    next = book.after(candidate.repair.steps) else panic("a repair is unusable")
    repeated = candidate.breaks(leaves).count(it => it.kind == :seen_twice)
    expect failing_catchwords(book) - failing_catchwords(next)
      == candidate.breaks_mended(leaves) - repeated

    // The searches don't count a break past the end, and do count words that come twice.
    if repeated == 0 and not uncovers_end(book, next) {
      expect is_progress(leaves, next.reading, fillers.has(candidate))
    }
  }
}

test "no proposal leaves more flaws, counting one past the end, and all can be made together" (
  seed: u32,
  typist: Typist,
) {
  var rng = random.new(seed)
  book = Book(manuscript_of(spoiled_book(edit rng, typist)).scans)
  proposals = propose(book)
  for proposal in proposals {
    next = book.after(proposal.repair.steps) else panic("a repair is unusable")
    expect flaws_shown(next) <= flaws_shown(book)
  }

  expect book.after(proposals.flat_map(proposal => proposal.repair.steps)) is not none
}

test "leaves at the end are moved even if they join on to each other by chance" {
  list = scanned("1 3 4 6 7 9 10. 8 5 2").replace("w9a", "w5a").replace("w6a", "w2a")
  expect propose(book_of(list)).map(it => it.repair.steps)
    == [[:move("019", "019", "001")], [:move("017", "017", "005")], [:move("015", "015", "009")]]
}

test "a leaf that's in its place isn't moved to a gap that it happens to fit" {
  list = scanned("1 3 4 5 6 7.").replace("w2a", "w5a").replace("w3a", "w6a")
  expect propose(book_of(list)) == []
}

test "a gap is filled though a repeat is beside it, or beside its leaf" (habit: Habit) {
  expect outcome("1 1' 3. 2", habit) == "misplaced, repeated: {three}"
  expect outcome("1 3 4. 2 3'", habit) == "misplaced: {three} | 4a 4b | 3a' 3b'"
}

test "a leaf that was caught up on twice fills its gap once" (habit: Habit) {
  expect outcome("1 3. 2 2'", habit) == "misplaced: 1a 1b | 2a' 2b' | 3a 3b | 2a 2b"
}

test "a declined swap isn't proposed again as a move of the other leaf" (habit: Habit) {
  book = book_of(wordy("1 3 2 4", habit))
  expect propose(book, Precedents { declined: [propose(book)[0].repair] }) == []
}

test "a leaf before a gap isn't turned just because its catchword is its own first word" {
  expect outcome("1a 1b=w1a 3.", each(Habit.backs_only, :bare_backs)) == ": 1a 1b | 3a 3b"
}

fn leaves_joined(book: Book) -> Int {
  List.filled_by(book.reading.size, at => at).count(at => link(book.reading, at - 1, at) == :agrees)
}

// Otherwise the turn only moves a failing catchword to where it can't be checked.
test "a leaf with no flaw of its own is only turned if that joins it to a neighbor" (
  seed: u32,
  typist: Typist,
) {
  var rng = random.new(seed)
  book = Book(manuscript_of(spoiled_book(edit rng, typist)).scans)
  for proposal in propose(book) {
    [:turn(name)] = proposal.repair.steps else continue
    if book.reading.any(leaf => leaf.name() == name and flaw_of(leaf) is not none) { continue }
    turned = book.after(proposal.repair.steps) else panic("a repair is unusable")
    expect leaves_joined(turned) > leaves_joined(book)
  }
}

test "two sheets that were folded the wrong way together are put in order" (habit: Habit) {
  expect outcome("1 5 4 3 2 6.", habit) == "misplaced: {five} | 6a 6b"
}
