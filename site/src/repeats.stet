// Finds leaves that were scanned twice.
import ./book { Step }
import ./breaks { break_at_end, break_at_seam, break_in_leaf, links_around }
import ./counts { Count }
import ./leaves { Leaf, Page }
import ./likeness { are_copies_by_words, has_copy, is_copy }
import ./repair { Candidate, Repair, link }
import ./repairing { bears_words, has_stand_in, have_words }
import ./words { Key }

// The positions of the leaves that have a page with this first word and this catchword.
type Index = Map<(Text, Key), List<Int>>

fn index_key(page: Page) -> (Text, Key) { (page.opening.first_word(), page.catchword) }

fn holders_of(index: Index, page: Page) -> [Int] {
  index.get(index_key(page)) else panic("every page is in the index")
}

// A run of repeats starts at a break, or else at the start of the book or after the end of its
// text. Later runs come first, so that where nothing else decides, it's the earlier scans that are
// kept.
pub fn find_repeats(leaves: [Leaf], counts: [Count] = []) -> List<Candidate> {
  claim every it in result { it.undoes_spares(leaves) }

  var index = Index(), found = List<Candidate>()
  for at, leaf in leaves {
    for page in leaf.pages() { index.get_or_insert(index_key(page), []).push(at) }
  }

  var needed = Map<Int, Bool>()
  has_loose_end = break_at_end(leaves) is not none
  for start in reverse 0..leaves.size {
    invariant every it in found { it.undoes_spares(leaves) }

    is_suspect = start == 0
      or break_at_seam(leaves, start) is not none
      or break_in_leaf(leaves, start) is not none
    may_follow_text = has_loose_end and break_at_end(leaves[..start]) is none
    if not is_suspect and not may_follow_text { continue }
    reach = end_by_counts(edit needed, leaves, counts, start, end_of_run(leaves, index, start))
    end = end_of_evidence(leaves, index, start, reach)
    if end == start { continue }
    run = setting_aside(leaves, start, end)
    is_mend = is_suspect and run.breaks_mended(leaves) > 0
    if is_mend or (may_follow_text and end == leaves.size) { found.push(run) }
  }

  found.filter(run => not found.any(earlier => is_safer(leaves, earlier, run)))
}

// If a bare back has the same catchword as the one before it, a repeated opening looks just like a
// repeated leaf one place later, whose back may be the only scan of its page. Setting the earlier
// run aside is right either way.
fn is_safer(leaves: [Leaf], earlier: Candidate, run: Candidate) -> Bool {
  ([start, .., end], [earlier_start, .., earlier_end]) =
    (run.seams, earlier.seams) else return false
  (earlier_start, earlier_end) == (start - 1, end - 1)
    and link(leaves, start - 1, start) == :agrees
    and leaves[end - 1].last_page().is_bare()
    and are_copies_by_words(leaves[end - 1], leaves[start - 1])
}

// A run goes on until the text joins up without it, for as long as each of its pages has its
// words on a leaf that's outside it.
fn end_of_run(leaves: [Leaf], index: Index, start: Int) -> Int {
  var limit = leaves.size
  for at in start..leaves.size {
    for page in leaves[at].pages() {
      holders = holders_of(index, page)
      if holders.any(it => it < start and has_copy(leaves[it], page, by: :catchword)) { continue }
      limit =
        min(limit, holders.last_where(it => has_copy(leaves[it], page, by: :catchword)) else at)
    }

    if at >= limit { return at }
    if link(leaves, start - 1, at + 1) == :agrees {
      return past_chance_join(leaves, index, start, at + 1)
    }
  }

  leaves.size
}

// A common word can join the text up in the middle of a run. The leaves after that still repeat the
// ones just before the run, in order, and then the text joins up again.
fn past_chance_join(leaves: [Leaf], index: Index, start: Int, end: Int) -> Int {
  next = leaves.get(end) else return end
  for original in holders_of(index, next.first_page()) {
    later = end + start - original
    if original >= start or later >= leaves.size or link(leaves, start - 1, later) != :agrees {
      continue
    }

    if List
        .filled_by(later - end, at => at)
        .all(at => are_copies_by_words(leaves[end + at], leaves[original + at])) {
      return later
    }
  }

  end
}

// Cuts a run short before any leaf that its gathering needs, unless a catchword fails at the run,
// as it does when the scanning goes back over several gatherings. Runs overlap, so `needed` keeps
// the answers.
fn end_by_counts(
  edit needed: Map<Int, Bool>,
  leaves: [Leaf],
  counts: [Count],
  start: Int,
  end: Int,
) -> Int {
  if links_around(leaves, start, end).has(:differs) { return end }
  for at in start..end {
    if not needed.has(at) { needed[at] = is_needed(leaves, counts, at) }
    if needed.get(at) == true { return at }
  }

  end
}

// In a gathering that has just its number of leaves, one opening word isn't enough for a repeat.
pub fn is_needed(leaves: [Leaf], counts: [Count], at: Int) -> Bool {
  counts.any(it => it.extra == 0 and not it.has_break and it.start <= at < it.end)
    and not has_sure_copy(leaves, at)
}

pub fn has_sure_copy(leaves: [Leaf], at: Int) -> Bool {
  for page in leaves[at].pages() {
    for other, leaf in leaves {
      if other == at { continue }
      if has_copy(leaf, page, by: :several_words) { return true }
    }
  }

  false
}

// Cuts a run short before any bare back that has only its catchword to show that it's a repeat.
fn end_of_evidence(leaves: [Leaf], index: Index, start: Int, end: Int) -> Int {
  run = List.filled_by(end - start, offset => start + offset)
  doubtful = run.first_where(at => {
    leaves[at].pages().any(page => {
      page.is_bare()
        and holders_of(index, page)
          .all(it => start <= it < end or not is_scanned_again(leaves, run, page, at, it))
    })
  })

  if doubtful is some(at) { end_of_evidence(leaves, index, start, at) } else { end }
}

// Whether a page of the leaf `at` is on the `other` leaf too. For a bare back, a front has to have
// been scanned twice with it: its own, or the one that faces it, of which one copy is `spare`.
pub fn is_scanned_again(leaves: [Leaf], spare: [Int], page: Page, at: Int, other: Int) -> Bool {
  if not has_copy(leaves[other], page, by: :catchword) { return false }
  if leaves[at].pages().any(side => has_copy(leaves[other], side, by: :one_word)) { return true }
  max(at, other) + 1 < leaves.size
    and is_copy(leaves[at + 1].first_page(), leaves[other + 1].first_page(), by: :one_word)
    and (spare.has(at + 1) or spare.has(other + 1))
}

pub fn setting_aside(leaves: [Leaf], start: Int, end: Int) -> Candidate {
  claim result.undoes_spares(leaves)

  steps = leaves[start..end].map(leaf => Step.set_aside(leaf.name()))
  reworked = List.filled_by(end - start, offset => start + offset)
  seams = reworked + [end]
  prove every offset in 0..steps.size {
    steps[offset] == :set_aside(leaves[start + offset].name())
      and reworked[offset] == start + offset
      and seams[offset] == start + offset
      and seams[offset + 1] == start + offset + 1
  }

  Candidate {
    repair: Repair { fault: :repeated, steps },
    seams,
    reworked,
    new_links: [link(leaves, start - 1, end)],
  }
}

// Each page that the steps set aside has its words on a leaf that they don't.
pub spec fn loses_no_words(leaves: [Leaf], steps: [Step]) -> Bool {
  opaque

  every spare in leaves {
    if steps.has(:set_aside(spare.name())) {
      is_kept(leaves, steps, spare.first_page()) and is_kept(leaves, steps, spare.last_page())
    }
  }
}

spec fn is_kept(leaves: [Leaf], steps: [Step], page: Page) -> Bool {
  any leaf in leaves {
    not steps.has(:set_aside(leaf.name())) and bears_words(leaf, page)
  }
}

// Whether each page that the steps set aside would still have a scan.
pub fn are_all_spare(leaves: [Leaf], steps: [Step]) -> Bool {
  claim result == loses_no_words(leaves, steps)

  spares = leaves.filter(leaf => steps.has(:set_aside(leaf.name())))
  kept = leaves.filter(leaf => not steps.has(:set_aside(leaf.name())))
  prove every page: Page { is_kept(leaves, steps, page) == have_words(kept, page) }
  spares.all(
    spare => has_stand_in(kept, spare.first_page()) and has_stand_in(kept, spare.last_page())
  )
}

pub proof fn fewer_steps_lose_no_words(leaves: [Leaf], others: [Step], steps: [Step]) {
  require loses_no_words(leaves, others + steps)
  claim loses_no_words(leaves, steps)
}
