// The dialog that starts on another manuscript, from a typed list or from a file of saved work.
import icons { Icon }
import json
import uploads
import extra/code_view { CodeField, Mark }
import widgets/dialog
import ./desk
import ./manuscript { Manuscript }
import ./scans { Scan }
import ./typed_list { BadLine, read_list }

const max_file_size = 5_000_000
const max_shown_mistakes = 4
const example = "001 | a | بسم الله الرحمن | قال | 5 | 1\n002 | b | قال الملك | اضرب"

// These outlast the dialog, so that closing it by mistake doesn't lose a half-mended list.
var title = ""
var text = ""

pub view ListDialog(on.close, on.start) {
  var problem = ""
  live list = read_list(@text)

  fn start(manuscript: Manuscript) {
    if not await replace_if_confirmed(manuscript) { return }
    (@title, @text) = ("", "")
    await on.start()
  }

  action open_file(file: File) {
    skip if running

    @problem = ""
    contents = await read_file(file) else {
      @problem =
        "That file is too large, or isn't UTF-8 text. From a spreadsheet, save as CSV UTF-8."
      return
    }

    if not contents.trim().starts_with("\{") {
      @text = contents
      if @title.is_blank() { @title = Text(Files.name(file).cut_last('.').0) }
    } else if json.try_decode<Manuscript>(contents) is some(saved) {
      await start(saved)
    } else {
      @problem = "That isn't work that was saved from this page, or it has been damaged."
    }
  }

  <dialog.AlertDialog aria-label="New manuscript" class="wide" on.close={on.close()}>
    <h2>"New manuscript"</h2>
    <form on.submit={await start(Manuscript { title: @title.trim(), scans: @list.scans })}>
      <label>"Title or shelfmark" <input dir="auto" value={edit @title}/></label>
      <Instructions/>
      <uploads.DropZone on.files={if value.first() is some(file) { open_file(file) }}>
        <CodeField
          aria-label="List of scans"
          placeholder={example}
          marks={marks_on(@text, @list.bad_lines)}
          value={edit @text}
        />
      </uploads.DropZone>
      <FirstPage scans={@list.scans.all}/>
      <Mistakes bad_lines={@list.bad_lines}/>
      if not @problem.is_empty() { <p class="alert danger" role="alert">{@problem}</p> }
      <footer>
        <uploads.FileButton
          accept=".csv,.tsv,.txt,.json"
          multiple={false}
          on.files={if value.first() is some(file) { open_file(file) }}
        >
          <Icon name={icons.folder_open}/>"Open a list or saved work"
        </uploads.FileButton>
        <button type="button" on.click={on.close()}>"Cancel"</button>
        <button class="primary" disabled={not @list.bad_lines.is_empty()}>
          count = @list.scans.all.size
          if @text.is_blank() { "Start empty" } else { "Check {count.with_noun("scan", "scans")}" }
        </button>
      </footer>
    </form>
  </dialog.AlertDialog>
}

fn read_file(file: File) -> Text? {
  if Files.size(file) > max_file_size { return none }
  await Files.read_text(file)
}

// The page keeps one manuscript at a time. Returns false if the cataloger would rather keep this
// one.
pub fn replace_if_confirmed(manuscript: Manuscript) -> Bool {
  if desk.unreadable_text() is some(unread) {
    is_sure = await dialog.confirm(
      "Replace the saved work that can't be read?",
      detail: "To keep it, download it first.",
      accept: "Replace it",
      is_destructive: true,
    )

    // Another tab may have saved something else while the question was open.
    if not is_sure or desk.unreadable_text() != unread { return false }
    desk.replace_unreadable(manuscript)
    return true
  }

  if desk.has_own_work {
    detail = "This page keeps one manuscript at a time. To keep this one, save it to a file first."
    is_sure = await dialog.confirm(
      "Put away the manuscript that's open?",
      detail: detail,
      accept: "Replace it",
      is_destructive: true,
    )
    if not is_sure or desk.is_unreadable { return false }
  }

  desk.start(manuscript)
  true
}

view Instructions() {
  <p class="muted">
    "Paste from a spreadsheet, or type a line for each scan: "
    <strong>"scan | side (a or b) | opening words | catchword"</strong>
    ". Where a gathering starts, add a fifth cell with its number of "
    <strong>"sheets"</strong>
    ". If the leaf is numbered, add a sixth with its "
    <strong>"folio"</strong>
    ". For a cover or a color chart, type the side "
    <strong>"x"</strong>
    " and any description. Tabs, commas and semicolons also separate cells."
  </p>
}

// A browser reorders the cells of a line that mixes Arabic and Latin, so this says which is which.
view FirstPage(scans: [Scan]) {
  scan = scans.first_where(it => it.is_page()) else return
  what = if scans[0].is_page() { "scan" } else { "page" }

  <p class="muted first-scan">
    "The first {what} is " <bdi>{scan.name}</bdi> ", side {scan.side.letter}. It opens with “"
    <bdi class="script">{scan.opening}</bdi> "”, and its catchword is “"
    <bdi class="script">{scan.catchword}</bdi> "”."
  </p>
}

fn marks_on(typed: Str, bad_lines: [BadLine]) -> List<Mark> {
  lines = typed.lines()
  bad_lines.filter_map(bad => {
    some(Mark { line: Size(bad.number), start: 0, end: (try lines.get(bad.number - 1)).size })
  })
}

view Mistakes(bad_lines: [BadLine]) {
  if not bad_lines.is_empty() {
    <div class="alert danger" role="alert">
      <ul>
        for bad in bad_lines.first_items(max_shown_mistakes) key bad.number {
          <li>"Line {bad.number}: {bad.mistake.message()}"</li>
        }
        if bad_lines.size > max_shown_mistakes {
          <li>"And {bad_lines.size - max_shown_mistakes} more."</li>
        }
      </ul>
    </div>
  }
}
