// Every station, in the order that it was pasted. No column sorts, since rows are never reordered.
import fields
import page
import extra/data_table
import ./kinks { Verdict }
import ./path { Station }
import ./placement
import ./selection
import ./well
import ./words

data Row {
  line: Int,
  distance: Text,
  tilt: Text,
  direction: Text,
  depth: Text,
  elevation: Text,
  offset: Text,
  bend: Text,
  verdict: Text,
}

Row is fields.Fields

fn row_for(station: Station, verdict: Verdict) -> Row {
  reading = station.reading()
  Row {
    line: reading.line,
    distance: words.number(F64(reading.distance), 2),
    tilt: words.number(F64(reading.tilt), 2),
    direction: words.number(F64(reading.azimuth), 2),
    depth: words.number(F64(station.position.depth), 2),
    elevation: match well.elevation {
      some(wellhead) =>
        words.number(F64(placement.elevation_at(station.position.depth, wellhead)), 2)
      none => ""
    },
    offset: words.number(station.position.offset(), 2),
    bend: words.bend(station.bend(well.unit.standard_length)),
    verdict: words.verdict(verdict),
  }
}

fn figures(field: Str, label: Str, width: data_table.Width) -> data_table.Column {
  data_table.column(
    field,
    label,
    sortable: false,
    width: width,
    numeric: true,
    cell_class: "figure",
  )
}

pub view StationTable() {
  live rows =
    List.filled_by(well.verdicts.size, at => row_for(well.course.stations[at], well.verdicts[at]))
  live columns = [
    figures("line", "Line", 48),
    figures("distance", "Distance", 72),
    figures("tilt", "Tilt", 54),
    figures("direction", "Direction", 64),
    figures("depth", "True depth", 74),
    data_table.Column { ..figures("elevation", "Elevation", 82), hidden: well.elevation is none },
    figures("offset", "Offset", 72),
    figures("bend", "Bend", 56),
    data_table.column("verdict", "Finding", sortable: false, width: 98, cell_class: "finding"),
  ]
  live table = data_table.table(@rows, row => "{row.line}", @columns, is_paged: false)

  task follow_selection {
    restart on selection.station?.reading().line

    await next_draw()
    if selection.station is some(station) { bring_into_view(station.reading().line) }
  }

  <section class="stations stack" aria-labelledby="stations-title">
    <header class="row">
      <h2 id="stations-title">"Stations"</h2>
      <p class="hint end">
        "Lengths in {well.unit.name}, angles in degrees, bends in degrees {words.per_length(well.unit)}"
      </p>
    </header>
    <data_table.Table
      table={@table}
      label="Stations"
      cards={false}
      id="station-rows"
      on.keydown.up.prevent={step(-1)}
      on.keydown.down.prevent={step(1)}
    >
      view row(index, row) {
        <data_table.TableRow
          table={@table}
          index={index}
          row={row}
          class={well.verdicts.get(index)?.name else ""}
        >
          view cell(record, field) {
            if field == "line" {
              <LineButton line={record.line} on.choose={selection.choose(index)}/>
            } else {
              "{@table.cell_text(record, field)}"
            }
          }
        </data_table.TableRow>
      }
    </data_table.Table>
  </section>
}

// It covers its whole row. Tab stops only at the selected one, and the arrows reach the rest.
view LineButton(line: Int, on.choose) {
  live is_selected = selection.station?.reading().line == line

  <button
    class="plain row-link"
    id="line-{line}"
    aria-label="Explain line {line}"
    aria-current={@is_selected}
    on.click={on.choose()}
    tabindex={if @is_selected { 0 } else { -1 }}
  >
    "{line}"
  </button>
}

fn step(by: Int) {
  selection.step(by)
  if selection.station is some(station) { Window.focus("line-{station.reading().line}") }
}

// Scrolls the table to a row that's out of sight, and leaves the page where it is.
fn bring_into_view(line: Int) {
  box = page.rect("#station-rows") else return
  if page.rect("#station-rows tr:has(#line-{line})") is some(row)
      and box.y + row.height <= row.y <= box.y + box.height - row.height {
    return
  }

  Window.scroll_to_row("station-rows", "{line}", -box.height / 2.0)
}
