// What the cataloger has said to earlier repairs. One that was declined mustn't come back, even in
// other steps, so there are two wider questions for the repairs that can take other forms.
import ./leaves { Leaf }
import ./repair { Repair }

pub data Precedents { declined: List<Repair> = [], accepted: List<Repair> = [] }

pub fn Precedents.was_accepted(self, repair: Repair) -> Bool { @accepted.has(repair) }

pub fn Precedents.was_declined(self, repair: Repair) -> Bool { @declined.has(repair) }

// Whether setting this leaf aside was declined. It could come back as its other copy's repeat.
pub fn Precedents.was_kept(self, leaf: Leaf) -> Bool {
  @declined.any(repair => repair.steps.has(:set_aside(leaf.name())))
}

// Whether putting one leaf straight after the other was declined. The steps that move late leaves
// change as others leave from among them, but their joins stay the same.
pub fn Precedents.were_kept_apart(self, before: Leaf, next: Leaf) -> Bool {
  @declined.any(repair => {
    repair.steps.any(
      step => step is :move(moved, _, after) and moved == next.name() and after == before.name()
    )
  })
}
