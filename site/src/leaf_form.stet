// The dialog in which a cataloger rearranges a leaf by hand, where no catchword calls for it.
import icons { Icon }
import widgets/dialog
import ./book { Step }
import ./desk
import ./leaves { Leaf }

fn scans_on(leaf: Leaf) -> Text { leaf.pages().map(page => page.scan.name).join(" and ") }

pub view LeafDialog(name: Str, on.close) {
  var after = ""

  fn take_step(step: Step) {
    desk.rearrange(step)
    on.close()
  }

  fn move() {
    take_step(:move(name, name, if @after.is_empty() { none } else { @after }))
  }

  leaves = desk.checked.book.reading
  leaf = leaves.first_where(it => it.name() == name) else return

  <dialog.Dialog aria-label="Rearrange a leaf" on.close={on.close()}>
    <h2>"The leaf with {scans_on(leaf)}"</h2>
    <p class="muted">"Its sides stay together, whatever you do with it."</p>
    <div class="row">
      <button on.click={take_step(:turn(name))}>
        <Icon name={icons.flip_horizontal_2}/>"Turn it over"
      </button>
      <button on.click={take_step(:set_aside(name))}>
        <Icon name={icons.archive}/>"Set it aside"
      </button>
    </div>
    <form on.submit={move()}>
      <label>
        "Or move it"
        <select value={edit @after}>
          <option value="">"To the start"</option>
          for other in leaves key other.name() {
            if other.name() != name {
              <option value={other.name()}>"After {scans_on(other)}"</option>
            }
          }
        </select>
      </label>
      <footer>
        <button type="button" on.click={on.close()}>"Cancel"</button>
        <button class="primary">"Move"</button>
      </footer>
    </form>
  </dialog.Dialog>
}
