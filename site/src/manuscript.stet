// All that's saved about a manuscript: its scans, and what the cataloger has decided about them.
// The reading order and the queue are worked out from these afresh after every change.
import json { Json }
import ./book { Step }
import ./gaps { Finding }
import ./repair { Repair }
import ./scans { ScanList }

pub type Ruling = accepted(Repair) | declined(Repair) | by_hand(Step) | settled(Finding)

pub data Judgment { ruling: Ruling, note: Text = "" }

pub data Manuscript { title: Text, scans: ScanList, judgments: List<Judgment> = [] }
pub Manuscript is Json

// How a ruling rearranges the leaves, if it does.
pub fn Ruling.steps(self) -> List<Step> {
  match self {
    :accepted(repair) => repair.steps
    :by_hand(step) => [step]
    :declined(_) | :settled(_) => []
  }
}

pub fn Manuscript.reopen(edit self, judgment: Judgment) {
  if @judgments.find_last(judgment) is some(at) { _ = @judgments.remove(at) }
}
