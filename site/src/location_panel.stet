// The fields that put the well on the map, each part with its mistake beside it.
import ./location { Field, Part }
import ./well
import ./words

pub view LocationPanel() {
  unit = well.unit.symbol

  <section class="location stack" aria-labelledby="location-title">
    <h2 id="location-title">"Location"</h2>
    <p class="hint">"Fill in any of these to put the well on the map."</p>
    <Group which={:coordinates} title="Wellhead on the map">
      <Entry field={:easting} label="Easting ({unit})"/>
      <Entry field={:northing} label="Northing ({unit})"/>
    </Group>
    <Group which={:elevation} title="Wellhead above sea level">
      <Entry field={:elevation} label="Elevation ({unit})"/>
      <p class="hint">"At distance 0, such as the rig floor."</p>
    </Group>
    <Group which={:correction} title="North correction">
      <Entry field={:correction} label="Correction (°)"/>
      <p class="hint">"East is positive. It's added to every direction."</p>
    </Group>
    <Group which={:tie_in} title="Tie-in">
      <p class="hint about">
        "Where an earlier survey puts the first row, from the wellhead and by the map's north."
      </p>
      <Entry field={:tie_distance} label="Distance ({unit})"/>
      <Entry field={:tie_depth} label="True depth ({unit})"/>
      <Entry field={:tie_north} label="North ({unit})"/>
      <Entry field={:tie_east} label="East ({unit})"/>
    </Group>
  </section>
}

view Group(which: Part, title: Str, children: view()) {
  <fieldset class="part-{which.name}">
    <legend>{title}</legend>
    children()
    if well.placed.mistakes.get(which) is some(mistake) {
      <p class="danger mistake" role="alert">{words.mistake(mistake)}</p>
    }
  </fieldset>
}

// It has no `inputmode`, since a phone's keypad for decimals may have no minus sign.
view Entry(field: Field, label: Str) {
  <label>
    {label}
    <input
      id="location-{field.name}"
      aria-label={if field.within == :tie_in { "Tie-in {label}" } else { Text(label) }}
      autocomplete="off"
      aria-invalid={well.placed.mistakes.has(field.within)}
      value={well.location.typed(field)}
      on.input={well.set_location(field, value)}
    />
  </label>
}

// Moves the focus to the first field of a part.
pub fn go_to(which: Part) {
  if Field.all.first_where(it => it.within == which) is some(field) {
    Window.focus("location-{field.name}")
  }
}
