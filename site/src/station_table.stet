// Every station, in the order that it was pasted. No column sorts, since rows are never reordered.
import fields
import extra/data_table
import ./path { Station }
import ./well
import ./words

data Row {
  line: Int,
  distance: Text,
  tilt: Text,
  direction: Text,
  depth: Text,
  offset: Text,
  bend: Text,
}

Row is fields.Fields

fn row_for(station: Station) -> Row {
  reading = station.reading()
  Row {
    line: reading.line,
    distance: words.number(F64(reading.distance), 2),
    tilt: words.number(F64(reading.tilt), 2),
    direction: words.number(F64(reading.azimuth), 2),
    depth: words.number(F64(station.position.depth), 2),
    offset: words.number(station.position.offset(), 2),
    bend: "{well.gauge.measure(station.arc)}",
  }
}

fn figures(field: Str, label: Str) -> data_table.Column {
  data_table.column(field, label, sortable: false, numeric: true, cell_class: "figure")
}

pub view StationTable() {
  live rows = well.course.stations.map(station => row_for(station))
  live columns = [
    figures("line", "Line"),
    figures("distance", "Distance"),
    figures("tilt", "Tilt"),
    figures("direction", "Direction"),
    figures("depth", "True depth"),
    figures("offset", "Offset"),
    figures("bend", "Bend"),
  ]
  live table = data_table.table(@rows, row => "{row.line}", @columns, is_paged: false)

  <section class="stations stack" aria-labelledby="stations-title">
    <header class="row">
      <h2 id="stations-title">"Stations"</h2>
      <p class="hint end">
        "Lengths in {well.unit.name}, angles in degrees, bends in degrees {words.per_length(well.unit)}"
      </p>
    </header>
    <data_table.Table table={@table} label="Stations" cards={false} id="station-rows"/>
  </section>
}
