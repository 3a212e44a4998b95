// The dialog in which a cataloger rearranges a leaf by hand, where no catchword calls for it.
import icons { Icon }
import widgets/dialog
import ./book { Step }
import ./desk
import ./leaves { Leaf, find_leaf_named }
import ./place_picker { Place, PlacePicker }

fn scans_on(leaf: Leaf) -> Text { leaf.pages().map(page => page.scan.name).join(" and ") }

fn places_for(leaves: [Leaf], name: Str) -> List<Place> {
  others = leaves.filter(leaf => leaf.name() != name)
  [place_picker.start] + others.map(it => Place { after: it.name(), label: "After {scans_on(it)}" })
}

pub view LeafDialog(name: Str, on.close) {
  var place: Place? = none

  fn take_step(step: Step) {
    desk.rearrange(step)
    on.close()
  }

  fn move() {
    if @place is some(chosen) { take_step(:move(name, name, chosen.after)) }
  }

  leaves = desk.checked.book.reading
  leaf = leaves[find_leaf_named(leaves, name) else return]

  <dialog.Dialog aria-label="Rearrange a leaf" on.close={on.close()}>
    <h2>"The leaf with {scans_on(leaf)}"</h2>
    <p class="muted">"Its sides stay together, whatever you do with it."</p>
    <div class="row">
      <button on.click={take_step(:turn(name))}>
        <Icon name={icons.flip_horizontal_2}/>"Turn it over"
      </button>
      <button on.click={take_step(:set_aside(name))}>
        <Icon name={icons.archive}/>"Set it aside"
      </button>
    </div>
    <form on.submit={move()}>
      <PlacePicker label="Or move it" places={places_for(leaves, name)} chosen={edit @place}/>
      <footer>
        <button type="button" on.click={on.close()}>"Cancel"</button>
        <button class="primary" disabled={@place is none}>"Move"</button>
      </footer>
    </form>
  </dialog.Dialog>
}
