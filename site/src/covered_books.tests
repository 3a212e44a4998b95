// Made-up books with covers and charts anywhere, checked against a plain reading of the rules.
import random { Rng }
import ./explanation { explain }
import ./likely_books { Foliation, Typist, manuscript_of, spoiled_book, write_folios }
import ./manuscript { Manuscript, judge_at_random }
import ./reports { reading_order, rescan_list, set_aside }
import ./review { Review, review }
import ./scans { Scan }

// Each is described with the words of some page, which mustn't matter.
fn add_charts(edit rng: Rng, edit manuscript: Manuscript) {
  for number in 0..rng.between(1, 8) {
    size = manuscript.scans.all.size
    at = rng.choice([0, size, rng.below(size), rng.below(size)]) else panic("there are places")
    opening = copy manuscript.scans.all[rng.below(size)].opening
    manuscript.insert(at, Scan { name: "chart {number}", side: :neither, opening, catchword: "" })
  }
}

// Goes through the list, and ties each chart to the last leaf that it met and that's still read.
fn expected_rows(scans: [Scan], plain: Review) -> List<Text> {
  leaves = plain.book.reading
  var first = List<Text>(), last = List<Text>(), held_by: Int? = none
  var groups = leaves.map(leaf => leaf.pages().map(page => page.scan.name))
  for at, scan in scans {
    if scan.side != :neither {
      held_by = leaves.find_where(leaf => leaf.has_scan(scan.name)) else held_by
    } else if scans[at..].all(it => it.side == :neither) {
      last.push(scan.name)
    } else if held_by is some(leaf) {
      groups[leaf].push(scan.name)
    } else {
      first.push(scan.name)
    }
  }

  first + groups.flatten() + last
}

test "whatever has been judged, charts change nothing but their own rows" (
  seed: u32,
  typist: Typist,
  foliation: Foliation?,
  is_judged: Bool,
) {
  var rng = random.new(seed)
  var pages = spoiled_book(edit rng, typist)
  if foliation is some(how) { write_folios(edit rng, edit pages, how) }
  var manuscript = manuscript_of(pages)
  if is_judged { judge_at_random(edit rng, edit manuscript) }
  plain = review(manuscript)
  add_charts(edit rng, edit manuscript)
  covered = review(manuscript)

  expect Review { ..covered, covers: [] } == plain
  expect covered.queue.all(case => not explain(covered, case).contains("chart"))
  expect rescan_list(covered) == rescan_list(plain) and set_aside(covered) == set_aside(plain)
  lines = reading_order(covered)
  expect lines.filter(line => line.page != "") == reading_order(plain)
  expect lines.map(line => line.scan) == expected_rows(manuscript.scans.all, plain)
}
