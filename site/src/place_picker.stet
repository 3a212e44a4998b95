// A field that picks a place among hundreds of scans by typing part of a scan's name.
import widgets/combobox { Combobox }

const max_offered = 50

// The place is the very start if there's no `after`.
pub data Place { after: Text?, label: Text }

pub const start = Place { after: none, label: "At the start" }

// Typing clears `chosen`, so a form can't be sent with a place other than the one that it shows.
pub view PlacePicker(label: Str, places: [Place], edit chosen: Place?) {
  var typed = ""
  live sought = if @chosen is none { @typed.trim().lower_ascii() } else { "" }
  live matches = places.filter(place => place.label.lower_ascii().contains(@sought))

  <label>
    {label}
    <Combobox
      text={@chosen?.label else @typed}
      options={@matches.first_items(max_offered)}
      mode={:auto_highlight}
      placeholder="Type a scan's name"
      no_options="No scan has that name."
      on.input={(@typed, @chosen) = (value, none)}
      on.pick={@chosen = value}
    >
      view row(place) { {place.label} }
    </Combobox>
  </label>
}
