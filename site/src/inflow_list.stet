// The hot water inflows, each with its place underground, and the form that adds one.
import icons { Icon }
import ./explain
import ./project { Inflow }
import ./selection
import ./typed_number
import ./well
import ./words

pub view InflowList() {
  <section class="inflows stack" aria-labelledby="inflows-title">
    <h2 id="inflows-title">"Hot water inflows"</h2>
    if well.inflows.is_empty() {
      <p class="hint">"Give an inflow's distance along the well to see where it is underground."</p>
    }
    <ul tabindex="-1">
      for at, inflow in well.inflows { <Entry inflow={inflow} number={at + 1}/> }
    </ul>
    <InflowForm/>
  </section>
}

view Entry(inflow: Inflow, number: Int) {
  live spot = well.course.locate(inflow.distance)
  live along = words.length(F64(inflow.distance), well.unit)

  <li>
    <button
      class="plain entry"
      disabled={@spot is none}
      aria-current={selection.inflow == inflow}
      on.click={selection.choose_inflow(inflow)}
    >
      <span class="pin">"{number}"</span>
      <span>
        <b>"{inflow.name} at {@along}"</b>
        if @spot is some(spot) {
          <small>
            "True depth {words.length(F64(spot.position.depth), well.unit)}, {explain.coordinates(spot.position, well.unit)}"
          </small>
          if explain.on_map(spot.position, well.placed, well.unit) is some(place) {
            <small>{place}</small>
          }
        } else if well.course.is_above_tie_in(inflow.distance) {
          <small class="warning">
            "It's above the tie-in, where the hole is unknown, so it has no position."
          </small>
        } else {
          <small class="warning">"The path doesn't reach this far, so it has no position."</small>
        }
      </span>
    </button>
    <button
      class="ghost icon small"
      aria-label="Remove the inflow at {words.exact(inflow.distance)}"
      on.click={well.remove_inflow(inflow)}
    >
      <Icon name={icons.x}/>
    </button>
  </li>
}

view InflowForm() {
  var typed_distance = ""
  var name = ""
  var complaint = ""

  fn add() {
    distance = typed_number.distance(@typed_distance.trim()) catch flaw {
      @complaint = words.fault(:bad_number(:distance, flaw))
      return
    }

    inflow = Inflow { distance, name: if @name.is_blank() { "Inflow" } else { @name.trim() } }
    if not well.add_inflow(inflow) {
      @complaint = "There's already an inflow at that distance."
      return
    }

    selection.choose_inflow(inflow)
    (@typed_distance, @name, @complaint) = ("", "", "")
  }

  <form on.submit={add()}>
    <label>
      "Distance ({well.unit.symbol})"
      <input
        id="inflow-distance"
        inputmode="decimal"
        autocomplete="off"
        aria-invalid={not @complaint.is_empty()}
        value={edit @typed_distance}
        on.input={@complaint = ""}
      />
    </label>
    <label>"Name" <input placeholder="Optional" maxlength="40" value={edit @name}/></label>
    <button>"Add"</button>
    if not @complaint.is_empty() { <p class="danger complaint" role="alert">{@complaint}</p> }
  </form>
}
