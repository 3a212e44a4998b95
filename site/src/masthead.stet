// The top of the page, with the manuscript's name and the tools that apply to all of it.
import icons { Icon }
import ./desk

pub view Masthead() {
  <header class="masthead">
    <h1>"Is a Leaf Missing"</h1>
    <p class="shelfmark" dir="auto">{desk.manuscript.title}</p>
    <div class="tools">
      <button
        class="ghost icon"
        aria-label="Undo"
        data-tip="Undo"
        disabled={not desk.can_undo}
        on.click={desk.undo_change()}
      >
        <Icon name={icons.undo_2}/>
      </button>
      <button
        class="ghost icon"
        aria-label="Redo"
        data-tip="Redo"
        disabled={not desk.can_redo}
        on.click={desk.redo_change()}
      >
        <Icon name={icons.redo_2}/>
      </button>
    </div>
  </header>
}
