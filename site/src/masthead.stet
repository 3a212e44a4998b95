// The top of the page, with the manuscript's name and the tools that apply to all of it.
import icons { Icon }
import json
import widgets/menus
import ./desk
import ./help
import ./list_form { ListDialog, replace_if_confirmed }
import ./report_views { download }
import ./sample { sample }

pub view Masthead(on.start) {
  var is_starting = false

  action load_sample() {
    skip if running

    if await replace_if_confirmed(sample()) { await on.start() }
  }

  <header class="masthead">
    <h1>"Is a Leaf Missing"</h1>
    if not desk.is_unreadable {
      <input
        class="shelfmark"
        aria-label="Title"
        placeholder="Untitled manuscript"
        dir="auto"
        value={desk.manuscript.title}
        on.change={desk.rename(value)}
      />
    }
    <div class="tools">
      <button
        class="ghost icon"
        aria-label="Undo"
        data-tip="Undo"
        disabled={not desk.can_undo}
        on.click={desk.undo_change()}
      >
        <Icon name={icons.undo_2}/>
      </button>
      <button
        class="ghost icon"
        aria-label="Redo"
        data-tip="Redo"
        disabled={not desk.can_redo}
        on.click={desk.redo_change()}
      >
        <Icon name={icons.redo_2}/>
      </button>
      <button
        class="ghost icon"
        aria-label="How it works"
        data-tip="How it works"
        on.click={help.run(:help)}
      >
        <Icon name={icons.circle_question_mark}/>
      </button>
      <button on.click={@is_starting = true}>
        <Icon name={icons.file_plus}/>"Check your own list"
      </button>
      <menus.Menu class="ghost icon" aria-label="More">
        view label() { <Icon name={icons.ellipsis}/> }
        if not desk.is_unreadable {
          <menus.MenuItem on.click={download("work.json", json.encode(desk.manuscript))}>
            "Save this work to a file"
          </menus.MenuItem>
        }
        <menus.MenuItem on.click={load_sample()}>"Start the sample afresh"</menus.MenuItem>
      </menus.Menu>
    </div>
  </header>
  if @is_starting {
    <ListDialog
      on.close={@is_starting = false}
      on.start={
        @is_starting = false
        on.start()
      }
    />
  }
}
