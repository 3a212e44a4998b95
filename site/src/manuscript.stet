// All that's saved about a manuscript: its scans, and what the cataloger has decided about them.
// The reading order and the queue are worked out from these afresh after every change.
import json { Json }
import ./book { Step }
import ./breaks { Break }
import ./gaps { Finding, Verdict }
import ./repair { Repair }
import ./scans { Scan, ScanList }

pub type Ruling = accepted(Repair) | declined(Repair) | by_hand(Step) | settled(Finding)

pub data Judgment { ruling: Ruling, note: Text = "" }

pub data Manuscript { title: Text, scans: ScanList, judgments: List<Judgment> = [] }
pub Manuscript is Json

// How a ruling rearranges the leaves, if it does.
pub fn Ruling.steps(self) -> List<Step> {
  match self {
    :accepted(repair) => repair.steps
    :by_hand(step) => [step]
    :declined(_) | :settled(_) => []
  }
}

// Two judgments can say the same, so one is known by its position.
pub fn Manuscript.reopen(edit self, at: Size) {
  require at < @judgments.size
  claim @judgments == (old @judgments)[..at] + (old @judgments)[at + 1..]
  claim @scans == old @scans

  _ = @judgments.remove(at)
}

// The names of the scans that a ruling is about.
pub fn Ruling.scans(self) -> List<Text> {
  match self {
    :accepted(repair) | :declined(repair) => repair.steps.flat_map(step => step.scans())
    :by_hand(step) => step.scans()
    :settled(finding) => [finding.gap.from, finding.gap.to]
  }
}

fn Ruling.renamed(self, from: Str, to: Str) -> Ruling {
  match self {
    :accepted(repair) => :accepted(repair.renamed(from, to))
    :declined(repair) => :declined(repair.renamed(from, to))
    :by_hand(step) => :by_hand(step.renamed(from, to))
    :settled(finding) => :settled(Finding { ..finding, gap: finding.gap.renamed(from, to) })
  }
}

pub fn Manuscript.insert(edit self, at: Size, scan: Scan) {
  require at <= @scans.all.size

  // Nothing has been decided about a new scan, and what was decided about the others stays.
  claim if succeeds {
    @judgments == (old @judgments).filter(it => not it.ruling.scans().has(scan.name))
  }

  @scans.insert(at, scan)
  @forget(scan.name)
}

pub fn Manuscript.correct(edit self, at: Size, scan: Scan) {
  require at < @scans.all.size

  earlier = copy @scans.all[at].name
  @scans.correct(at, scan)
  if scan.name == earlier { return }
  @forget(scan.name)
  for edit judgment in @judgments {
    judgment.ruling = judgment.ruling.renamed(earlier, scan.name)
  }
}

// Judgments that have a name that's free were about a scan that has been removed.
fn Manuscript.forget(edit self, name: Str) {
  @judgments.retain(it => not it.ruling.scans().has(name))
}

pub fn finding_of(judgment: Judgment) -> Finding? {
  if judgment.ruling is :settled(finding) { finding } else { none }
}

pub fn verdict_on(judgments: [Judgment], gap: Break) -> Verdict? {
  claim (result is none) == judgments.all(it => finding_of(it)?.gap != gap)
  claim if result is some(verdict) {
    any judgment in judgments {
      judgment.ruling is :settled(it) and it.gap == gap and it.verdict == verdict
    }
  }

  for judgment in judgments {
    if judgment.ruling is :settled(finding) and finding.gap == gap { return finding.verdict }
  }

  none
}
