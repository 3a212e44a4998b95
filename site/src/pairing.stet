// Pairs the scans into leaves, by their sides and their places in the list.
import ./leaves { Leaf, Page, scans_of }
import ./scans { Scan, Side }

pub fn pair(scans: [Scan]) -> List<Leaf> {
  proved require scans.all(scan => scan.is_page())
  claim scans_of(result) == scans
  claim every leaf in result { not leaf.is_turned }
  claim every leaf in result {
    if leaf.second is some(second) { second.scan.side != leaf.first.scan.side }
  }

  // A scan with no folio of its own has its leaf's number.
  claim every leaf in result {
    leaf.first.number == leaf.number()
      and if leaf.second is some(second) and second.scan.folio is none {
        second.number == leaf.number()
      }
  }

  // A recto that's left by itself isn't followed by a verso.
  claim every at in 1..result.size {
    if result[at - 1].second is none and result[at - 1].first.scan.side == :recto {
      result[at].first.scan.side == :recto
    }
  }

  pages = scans.map(scan => Page(scan))
  var leaves = List<Leaf>(), at = 0, run_end = 0
  while at < pages.size {
    invariant 0 <= at <= scans.size and scans_of(leaves) == scans[..at]
    invariant if leaves.last() is some(last) and last.second is none and at < scans.size {
      last.first.scan.side == :verso or scans[at].side == :recto
    }

    if at >= run_end { run_end = at + backward_run_size(pages[at..]) }
    if starts_with_whole_leaf(pages[at..], is_backwards: at < run_end) {
      (first, second) = (pages[at], pages[at + 1])
      leaves.push(Leaf { first: first.paired_with(second), second: second.paired_with(first) })
      at += 2
    } else {
      leaves.push(Leaf { first: pages[at], second: none })
      at += 1
    }
  }

  leaves
}

fn starts_with_whole_leaf(pages: [Page], is_backwards: Bool) -> Bool {
  [first, second, ..] = pages else return false
  if first.scan.side == second.scan.side { return false }
  first.scan.side == :recto or is_backwards or are_one_leaf(first, second, pages[2..])
}

// A verso and then a recto usually belong to two leaves. They're one leaf, scanned back first, if
// the words say so, or if the recto would otherwise be left without a verso too.
fn are_one_leaf(verso: Page, recto: Page, later: [Page]) -> Bool {
  if verso.leads_to(recto) { return false }
  recto.leads_to(verso)
    or later.first()?.scan.side != Side.verso
    or later.get(1) is some(next_recto) and verso.leads_to(next_recto)
}

// How many of these pages were scanned from the wrong end, if they start with such a run. Sides b,
// a, b, a can also be a back by itself and then ordinary leaves. So each length of run is read both
// ways, and the answer is the one at which reading it backwards saves the most failing catchwords.
fn backward_run_size(pages: [Page]) -> Int {
  var tally = Tally {}, best_size = 0, most_saved = 0
  for size in 2..=pages.size by 2 {
    (run, next) = (pages[..size], pages.get(size))
    if run[size - 2].scan.side != :verso or run[size - 1].scan.side != :recto { break }
    tally.add_last_leaf(run)
    leads_on = next is some(page) and page.scan.side == :recto and run[0].leads_to(page)
    if size == 2 or not (tally.is_joined or leads_on) { continue }

    // A run that no back follows leaves no side by itself, so it wins a tie.
    is_back_next = next?.scan.side == Side.verso
    saved = tally.failing_as_scanned
      - tally.failing_backwards
      - if is_back_next { doubts_about(run) } else { 0 }

    if saved > most_saved or (saved == most_saved > 0 and not is_back_next) {
      (best_size, most_saved) = (size, saved)
    }
  }

  best_size
}

// How the catchwords of sides b, a, b, a fare. As they were scanned, each back should open the
// front after it. Read backwards, each front should open the back before it, and each back the
// front before it. The run `is_joined` if one of those backs does.
data Tally { failing_as_scanned: Int = 0, failing_backwards: Int = 0, is_joined: Bool = false }

fn Tally.add_last_leaf(edit self, run: [Page]) {
  (back, front) = (run[run.size - 2], run[run.size - 1])
  @failing_as_scanned += Int(back.link_to(front) == :differs)
  @failing_backwards += Int(front.link_to(back) == :differs)
  join = back.link_to(run.get(run.size - 3) else return)
  @failing_backwards += Int(join == :differs)
  @is_joined = @is_joined or join == :agrees
}

// If a back follows the run, either reading leaves a back by itself. So it's no evidence that the
// first back's catchword fails. And if that opens the last front, the front may rather be where the
// text goes on after the run. Each counts as one catchword that isn't saved.
fn doubts_about(run: [Page]) -> Int {
  Int(run[0].link_to(run[1]) == :differs) + Int(run[0].leads_to(run[run.size - 1]))
}
