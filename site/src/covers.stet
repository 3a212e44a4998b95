// Covers and color charts, which aren't pages of the book. They're left out when the scans are
// paired into leaves, and only join the reading order once that has been worked out.
import ./leaves { Leaf, sides_of }
import ./scans { Scan }

// A cover or a chart. Its `seam` is how many leaves of the reading order come before it.
pub data Cover { scan: Scan, seam: Size }

// Returns them in the order of scanning.
pub fn place_covers(scans: [Scan], reading: [Leaf]) -> List<Cover> {
  var covers = List<Cover>()
  for at, scan in scans {
    if not scan.is_page() {
      covers.push(Cover { scan, seam: seam_of(scans, at, reading) })
    }
  }

  covers
}

// One whose leaf has been set aside stays in the reading order, and follows an earlier leaf.
fn seam_of(scans: [Scan], at: Size, reading: [Leaf]) -> Size {
  if not scans[at..].any(scan => scan.is_page()) { return reading.size }
  for scan in reverse scans[..at] {
    if scan.is_page() and reading.find_where(leaf => leaf.has_scan(scan.name)) is some(leaf_at) {
      return leaf_at + 1
    }
  }

  0
}

pub fn covers_at(covers: [Cover], seam: Int) -> List<Scan> {
  covers.filter(cover => cover.seam == seam).map(cover => cover.scan)
}

// The scans of some leaves, with the covers and charts that go at each seam.
pub spec fn with_covers(leaves: [Leaf], covers: [Cover]) -> [Scan] {
  here = covers.filter(cover => cover.seam == leaves.size).map(cover => cover.scan)
  last = leaves.last() else return here
  with_covers(leaves[..leaves.size - 1], covers) + sides_of(last) + here
}
