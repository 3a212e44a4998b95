// Is a Leaf Missing checks the scans of a manuscript against its catchwords and its gatherings.
import icons { Icon }
import widgets/tooltips
import ./case_view { CaseView }
import ./desk
import ./queue_view { Queue }

view Page() {
  <div class="page">
    <Masthead/>
    <main>
      <div class="bench">
        <Queue/>
        if desk.current is some(case) { <CaseView case={case}/> }
      </div>
    </main>
    <tooltips.Tooltips/>
  </div>
}

view Masthead() {
  <header class="masthead">
    <h1>"Is a Leaf Missing"</h1>
    <p class="shelfmark" dir="auto">{desk.manuscript.title}</p>
    <div class="tools">
      <button
        class="ghost icon"
        aria-label="Undo"
        data-tip="Undo"
        disabled={not desk.can_undo}
        on.click={desk.undo_change()}
      >
        <Icon name={icons.undo_2}/>
      </button>
      <button
        class="ghost icon"
        aria-label="Redo"
        data-tip="Redo"
        disabled={not desk.can_redo}
        on.click={desk.redo_change()}
      >
        <Icon name={icons.redo_2}/>
      </button>
    </div>
  </header>
}
