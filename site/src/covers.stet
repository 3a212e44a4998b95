// Covers and color charts, which aren't pages of the book. They're left out when the scans are
// paired into leaves, and only join the reading order once that has been worked out.
import ./leaves { Leaf, find_leaf, scans_of, sides_of }
import ./scans { Scan }

// A cover or a chart. Its `seam` is how many leaves of the reading order come before it.
pub data Cover { scan: Scan, seam: Size }

// Returns them in the order of scanning.
pub fn place_covers(scans: [Scan], reading: [Leaf]) -> List<Cover> {
  claim result.map(cover => cover.scan) == scans.filter(scan => scan.side == :neither)
  claim every cover in result { cover.seam <= reading.size }
  claim every cover in result {
    any at, scan in scans {
      scan == cover.scan and belongs_at(cover.seam, scans, at, reading)
    }
  }

  var covers = List<Cover>()
  for at, scan in scans {
    if not scan.is_page() {
      covers.push(Cover { scan, seam: seam_of(scans, at, reading) })
    }
  }

  covers
}

// It's last if it was scanned after every page. Otherwise it follows the leaf of the last page that
// was scanned before it and is in the reading order, or is first if there's none.
spec fn belongs_at(seam: Int, scans: [Scan], at: Int, reading: [Leaf]) -> Bool {
  require 0 <= at < scans.size

  if scans[at..].all(scan => scan.side == :neither) { return seam == reading.size }
  if seam == 0 {
    return every earlier in 0..at { not is_read(scans[earlier], reading) }
  }

  0 < seam <= reading.size and any page in 0..at {
    scans[page].side != :neither
      and reading[seam - 1].has_scan(scans[page].name)
      and every later in page + 1..at { not is_read(scans[later], reading) }
  }
}

spec fn is_read(scan: Scan, reading: [Leaf]) -> Bool {
  scan.side != :neither and reading.any(leaf => leaf.has_scan(scan.name))
}

// One whose leaf has been set aside stays in the reading order, and follows an earlier leaf.
fn seam_of(scans: [Scan], at: Size, reading: [Leaf]) -> Size {
  require at < scans.size
  claim belongs_at(result, scans, at, reading)

  if not scans[at..].any(scan => scan.is_page()) { return reading.size }
  for scan in reverse scans[..at] {
    if scan.is_page() and find_leaf(reading, scan.name) is some(leaf_at) { return leaf_at + 1 }
  }

  0
}

pub fn covers_at(covers: [Cover], seam: Int) -> List<Scan> {
  covers.filter(cover => cover.seam == seam).map(cover => cover.scan)
}

// The scans of some leaves, with the covers and charts that go at each seam.
pub spec fn with_covers(leaves: [Leaf], covers: [Cover]) -> [Scan] {
  here = covers.filter(cover => cover.seam == leaves.size).map(cover => cover.scan)
  last = leaves.last() else return here
  with_covers(leaves[..leaves.size - 1], covers) + sides_of(last) + here
}

pub proof fn covers_are_added_once(leaves: [Leaf], covers: [Cover], scan: Scan) {
  claim with_covers(leaves, covers).count_of(scan)
    == scans_of(leaves).count_of(scan)
      + covers.count(it => it.scan == scan and it.seam <= leaves.size)

  if leaves.size > 0 {
    covers_are_added_once(leaves[..leaves.size - 1], covers, scan)
  }
}

pub proof fn no_covers_add_nothing(leaves: [Leaf]) {
  claim with_covers(leaves, []) == scans_of(leaves)

  if leaves.size > 0 { no_covers_add_nothing(leaves[..leaves.size - 1]) }
}
