// The manuscript that's being checked, which is saved in the browser, and the cataloger's place in
// its queue. Other files change these only by calling the functions here.
import storage
import extra/undo
import ./book { Step }
import ./breaks { Break }
import ./highlights { highlights_of }
import ./manuscript { Judgment, Manuscript, Ruling }
import ./queue { Case }
import ./reports { rescan_list }
import ./review
import ./sample { sample }
import ./scans { Mistake, Scan }

const storage_key = "manuscript"

var history = undo.History<Manuscript>.new(max_steps: 200)
var position = 0

// Notes that are still being typed. Each is kept while the cataloger looks at other cases.
var drafts = Map<Break, Text>()

// Undo would erase another tab's work, so the history ends whenever that tab saves.
live store = storage.slot(storage_key, sample(), on.outside_change: @history.clear())

// While this is so, `manuscript` only stands in for what's saved, and nothing changes it.
pub live is_unreadable = @store.is_unreadable
pub live manuscript = @store.value
pub live checked = review.review(@manuscript)
pub live queue = @checked.queue
pub live rescans = rescan_list(@checked)
pub live highlights = highlights_of(@checked)
pub live numbered_scans = @manuscript.scans.all.filter(scan => scan.folio is not none)
pub live is_right_to_left = @checked.book.reads_right_to_left()
pub live has_own_work = not @manuscript.scans.all.is_empty() and @manuscript.scans != sample().scans
pub live can_undo = not @is_unreadable and @history.can_undo()
pub live can_redo = not @is_unreadable and @history.can_redo()

// When a case is judged, the next one takes its position.
pub live current_position = min(@position, @queue.size - 1)
pub live current: Case? = @queue.get(@current_position)
pub live note: Text = if @current is some(case) { @drafts.get(case.first) else "" } else { "" }

pub fn go_to(at: Int) { @position = at.clamp(0, max(0, @queue.size - 1)) }

pub fn write_note(text: Str) {
  if @current is some(case) { @drafts[case.first] = text }
}

// Rules on the current case.
pub fn judge(ruling: Ruling) {
  case = @current else return
  judgment = Judgment { ruling, note: @note.trim() }
  _ = @drafts.swap_remove(case.first)
  @position = @current_position
  record(judgment)
}

pub fn rearrange(step: Step) { record(Judgment { ruling: :by_hand(step) }) }

fn record(judgment: Judgment) {
  var next = copy @manuscript
  next.judgments.push(judgment)
  save(next)
}

// Reopens whichever judgment set this leaf aside.
pub fn put_back(leaf: Str) {
  reopen(@checked.in_force.find_where(it => it.ruling.steps().has(:set_aside(leaf))) else return)
}

// `row` is a position among the judgments that are in force.
pub fn reopen(row: Size) {
  judgment = copy @checked.in_force[row]
  earlier = copy @queue
  var next = copy @manuscript
  next.reopen(@checked.positions[row])
  save(next)
  go_to_new_case(earlier)
  if not judgment.note.is_empty() and @current is some(case) and not earlier.has(case) {
    write_note(judgment.note)
  }
}

pub fn unreadable_text() -> Text? {
  if @is_unreadable { Storage.get(:local, storage_key) } else { none }
}

// The key is removed first, since the slot wouldn't save a manuscript that equals its stand-in.
pub fn replace_unreadable(next: Manuscript) {
  _ = Storage.set(:local, storage_key, none)
  @store.read_again()
  start(next)
  @history.clear()
}

pub fn start(next: Manuscript) {
  save(next)
  @position = 0
  @drafts.clear()
}

pub fn rename(title: Str) { save(Manuscript { ..@manuscript, title: title.trim() }) }

pub fn add_scan(after: Text?, scan: Scan) {
  var next = copy @manuscript
  next.insert(if after is some(name) { position_of(name) + 1 } else { 0 }, scan)
  save(next)
}

pub fn correct_scan(shown: Scan, scan: Scan) {
  var next = copy @manuscript
  next.correct(position_if_unchanged(shown), scan)
  save(next)
}

pub fn remove_scan(shown: Scan) {
  var next = copy @manuscript
  next.scans.remove(position_if_unchanged(shown))
  save(next)
}

// Another tab may have removed the scan while a form was open.
fn position_of(name: Str) -> Size {
  @manuscript.scans.position_of(name) else fail Mistake.gone(name)
}

// Or it may have corrected the scan, or started a manuscript that has another by that name.
fn position_if_unchanged(shown: Scan) -> Size {
  at = position_of(shown.name)
  if @manuscript.scans.all[at] != shown { fail Mistake.changed(shown.name) }
  at
}

pub fn undo_change() {
  var next = copy @manuscript
  if @can_undo and @history.undo(edit next) { travel_to(next) }
}

pub fn redo_change() {
  var next = copy @manuscript
  if @can_redo and @history.redo(edit next) { travel_to(next) }
}

fn save(next: Manuscript) {
  if next == @manuscript { return }
  @history.record(@manuscript)
  write(next)
}

fn write(version: Manuscript) {
  if not @is_unreadable { @store.set(version) }
}

fn travel_to(version: Manuscript) {
  earlier = copy @queue
  write(version)
  go_to_new_case(earlier)
}

fn go_to_new_case(earlier: [Case]) {
  known = Set.of(earlier.map(case => case.first))
  if @queue.find_where(case => not known.has(case.first)) is some(at) { @position = at }
}
