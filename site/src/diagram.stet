// Draws a gathering as it looks from below: folded sheets, one inside another, sewn at the fold.
import unicode
import ./desk
import ./gatherings { Gathering, Slot }
import ./highlights { Highlight }

// How far apart the tips of the leaves are, and the folds of the sheets.
pub data Shape { leaf_gap: F64, fold_gap: F64, tip: F64, inner_fold: F64 }

const full_size = Shape { leaf_gap: 54.0, fold_gap: 12.0, tip: 50.0, inner_fold: 140.0 }

// Folio numbers go above the names of the scans.
const folio_room = 20.0

// The innermost fold is at x = 0. The first leaf is on the side from which the book is read.
fn tip_x(gathering: Gathering, slot: Int, shape: Shape) -> F64 {
  x = (F64(slot - gathering.sheets) + 0.5) * shape.leaf_gap
  if desk.is_right_to_left { -x } else { x }
}

fn fold_y(gathering: Gathering, slot: Int, shape: Shape) -> F64 {
  depth = if slot < gathering.sheets {
    gathering.sheets - 1 - slot
  } else {
    slot - gathering.sheets
  }

  shape.inner_fold + F64(depth) * shape.fold_gap
}

pub fn view_box(gathering: Gathering, shape: Shape, headroom: F64 = 0.0) -> Text {
  last = gathering.slots.size - 1
  (first_x, last_x) = (tip_x(gathering, 0, shape), tip_x(gathering, last, shape))
  left = min(first_x, last_x) - shape.leaf_gap / 2.0
  height = headroom + fold_y(gathering, 0, shape) + shape.fold_gap
  "{left} {0.0 - headroom} {width_of(gathering, shape)} {height}"
}

pub fn width_of(gathering: Gathering, shape: Shape) -> F64 {
  F64(gathering.slots.size) * shape.leaf_gap
}

// A leaf with no sheet of its own is a straight line beside the others.
fn outline(gathering: Gathering, slot: Int, shape: Shape) -> Text {
  (x, fold) = (tip_x(gathering, slot, shape), fold_y(gathering, slot, shape))
  if gathering.partner(slot) is none { return "M{x} {shape.inner_fold} V{shape.tip}" }
  "M0 {fold} C{x * 0.75} {fold} {x} {fold - (fold - shape.tip) * 0.3} {x} {shape.tip}"
}

type Presence = whole | one_side | missing | unused

fn presence_of(slot: Slot) -> Presence {
  match slot {
    :scanned(some(_), some(_)) => :whole
    :scanned(_, _) => :one_side
    :missing(_) => :missing
    :unused => :unused
  }
}

pub view LeafLine(gathering: Gathering, at: Int, shape: Shape, children: view()) {
  highlight: Highlight? = desk.highlights.on(gathering.slots[at], desk.current_position)

  <g
    class="leaf {presence_of(gathering.slots[at]).name} tone-{highlight?.tone.name else "none"}"
    class.current={highlight?.case == desk.current_position}
  >
    <path d={outline(gathering, at, shape)}/>
    children()
  </g>
}

pub view Diagram(gathering: Gathering) {
  folios = gathering.slots.map(slot => folio_on(slot))
  headroom = if folios.all(folio => folio is none) { 0.0 } else { folio_room }

  <figure class="diagram">
    <svg
      viewBox={view_box(gathering, full_size, headroom)}
      style.max-width="{width_of(gathering, full_size) * 1.15}px"
      role="img"
      aria-label={described(gathering)}
    >
      for at, slot in gathering.slots key at {
        <LeafLine gathering={gathering} at={at} shape={full_size}>
          <Tip slot={slot} number={at + 1} folio={folios[at]} x={tip_x(gathering, at, full_size)}/>
        </LeafLine>
      }
      <line
        class="thread"
        y1={full_size.inner_fold - 9.0}
        y2={fold_y(gathering, 0, full_size) + 9.0}
      />
    </svg>
    <figcaption>{caption(gathering)}</figcaption>
  </figure>
}

fn folio_on(slot: Slot) -> Text? {
  desk.numbered_scans.first_where(scan => slot.holds(scan.name))?.folio_cell()
}

view Tip(slot: Slot, number: Int, folio: Text?, x: F64) {
  if folio is some(typed) { <text class="pencil" x={x} y="-5">"f. {typed}"</text> }
  match slot {
    :scanned(front, back) => {
      <text class="scan" x={x} y="13">{shortened(front)}</text>
      <text class="scan" x={x} y="28">{shortened(back)}</text>
    }
    :missing(_) => <text class="scan" x={x} y="28">"absent"</text>
    :unused => {}
  }
  <circle cx={x} cy={full_size.tip} r="12"/>
  <text class="number" x={x} y={full_size.tip + 4.5}>"{number}"</text>
}

// File names mostly differ just before their extensions, so that's the part that's kept.
fn shortened(scan: Text?) -> Text {
  name = scan else return "?"
  if name.char_count() <= 6 { return name }
  (stem, extension) = name.cut_last('.')
  is_extension = extension is some(ending) and ending.to_int() is none
  unicode.truncate_start(if is_extension { stem } else { name[..] }, 6)
}

fn caption(gathering: Gathering) -> Text {
  sheets = Int(gathering.sheets).with_noun("sheet", "sheets")
  match gathering.basis {
    :counted => "Gathering {gathering.number}, of {sheets}"
    :overfull => "Gathering {gathering.number}, with more leaves than {sheets} can hold"
    :assumed => "Gathering {gathering.number}, guessed to be of {sheets}"
  }
}

fn described(gathering: Gathering) -> Text {
  var text = "{caption(gathering)}."
  for at, slot in gathering.slots {
    if slot is :missing(_) { text.add(" Leaf {at + 1} is absent.") }
    if presence_of(slot) == :one_side { text.add(" Leaf {at + 1} has only one side scanned.") }
    if folio_on(slot) is some(typed) { text.add(" Leaf {at + 1} is folio {typed}.") }
  }

  text
}
