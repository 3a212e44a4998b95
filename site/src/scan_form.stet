// The dialog in which a scan is corrected, or new ones are typed in one after another.
import widgets/dialog
import ./desk
import ./place_picker { Place, PlacePicker }
import ./scans { Scan, Side }
import ./typed_list { read_scan }

// New scans go at the start of the list if there's no `after`.
pub type Errand = correct(Scan) | add(after: Text?)

var errand: Errand? = none

pub fn open(what: Errand) { @errand = what }

pub fn open_correction(name: Str) {
  if desk.manuscript.scans.all.first_where(scan => scan.name == name) is some(scan) {
    open(:correct(scan))
  }
}

// Pages that belong at the very start go after the front covers, so that those stay first.
pub fn open_insertion(after: Text?) {
  open(:add(after else desk.manuscript.scans.last_before_pages()))
}

fn close() { @errand = none }

pub view ScanDialog() {
  if @errand is some(what) {
    title = if what is :correct(scan) { "Correct scan {scan.name}" } else { "Add scans" }
    <dialog.AlertDialog aria-label={title} on.close={close()}>
      <h2>{title}</h2>
      match what {
        :correct(scan) => <Correction scan={scan}/>
        :add(after) => <Addition first_after={after}/>
      }
    </dialog.AlertDialog>
  }
}

// A scan as it stands in the form, where it may still be wrong.
data Draft {
  name: Text,
  side: Side,
  opening: Text = "",
  catchword: Text = "",
  sheets: Text = "",
  folio: Text = "",
}

fn Draft.read(self) -> Scan {
  read_scan([@name, @side.letter, @opening, @catchword, @sheets, @folio])
}

view Correction(scan: Scan) {
  var draft = Draft {
    name: scan.name,
    side: scan.side,
    opening: scan.opening,
    catchword: scan.catchword,
    sheets: scan.sheets.map(count => "{count}") else "",
    folio: scan.folio_cell(),
  }

  var problem = ""

  fn save() {
    desk.correct_scan(scan, @draft.read()) catch mistake {
      @problem = mistake.message()
      return
    }

    close()
  }

  fn remove() {
    desk.remove_scan(scan) catch mistake {
      @problem = mistake.message()
      return
    }

    close()
  }

  <form on.submit={save()}>
    <Fields draft={edit @draft} problem={@problem}/>
    <footer>
      <button type="button" class="ghost danger" on.click={remove()}>"Remove"</button>
      <button type="button" on.click={close()}>"Cancel"</button>
      <button class="primary">"Save"</button>
    </footer>
  </form>
}

fn draft_after(name: Text?) -> Draft {
  scans = desk.manuscript.scans
  place = scans.all.find_where(scan => scan.name == name) else -1
  previous = scans.all[..place + 1].last_where(scan => scan.is_page())
  Draft { name: scans.free_name(name else "000"), side: previous?.side.other() else :recto }
}

fn place_after(name: Text?) -> Place {
  if name is some(scan) { Place { after: scan, label: "After {scan}" } } else { place_picker.start }
}

view Addition(first_after: Text?) {
  live places = [place_picker.start] + desk.manuscript.scans.all.map(scan => place_after(scan.name))
  var place: Place? = place_after(first_after)
  var draft = draft_after(first_after)
  var problem = ""
  var news = ""

  fn add() {
    chosen = @place else return
    added = {
      scan = @draft.read()
      desk.add_scan(chosen.after, scan)
      scan.name
    } catch mistake {
      @problem = mistake.message()
      return
    }

    (@place, @draft) = (place_after(added), draft_after(added))
    (@problem, @news) = ("", "Added {added}.")
    Window.focus("opening")
  }

  <form on.submit={add()}>
    <PlacePicker label="Place in the list" places={@places} chosen={edit @place}/>
    <Fields draft={edit @draft} problem={@problem}/>
    <footer>
      <p class="muted" role="status">{@news}</p>
      <button type="button" on.click={close()}>"Close"</button>
      <button class="primary" disabled={@place is none}>"Add"</button>
    </footer>
  </form>
}

view Fields(edit draft: Draft, problem: Str) {
  <div class="pair">
    <label>"Scan" <input value={edit @draft.name}/></label>
    <label>
      "Side"
      <select value={edit @draft.side}>
        for side in Side.all {
          <option value={side.name}>"{side.letter} ({side.meaning})"</option>
        }
      </select>
    </label>
  </div>
  <label>
    "Opening words"
    <input
      id="opening"
      class="script"
      dir="auto"
      autofocus
      placeholder={if @draft.side == :neither { "A description, such as Front cover" } else { "" }}
      value={edit @draft.opening}
    />
  </label>
  <label>"Catchword" <input class="script" dir="auto" value={edit @draft.catchword}/></label>
  <div class="pair">
    <label>
      "Sheets, if a gathering starts here"
      <input inputmode="numeric" value={edit @draft.sheets}/>
    </label>
    <label>"Folio" <input inputmode="numeric" value={edit @draft.folio}/></label>
  </div>
  if not problem.is_empty() { <p class="alert danger" role="alert">{problem}</p> }
}
