// The results as CSV files, for a spreadsheet or a reservoir model.
import csv
import ./figures { Figures, Place, map_titles, position_titles }
import ./kinks { Gauge }
import ./path { Path }
import ./placement { Placement }
import ./project { Inflow }
import ./unit { Unit }
import ./words

// Its first three columns are the survey, so the page can open this file again. `unit` is the
// page's, and `wanted` is the file's.
pub fn stations(course: Path, placed: Placement, gauge: Gauge, unit: Unit, wanted: Unit) -> Text {
  var out = csv.Writer.for_programs(',')
  out.write_row(
    ["MD ({wanted.symbol})", "Inclination (deg)", "Azimuth (deg)"]
      + position_titles(wanted)
      + ["Dogleg (deg {words.per_length(wanted)})", "Finding"]
      + (if placed.correction is none { [] } else { ["Corrected azimuth (deg)"] })
      + map_titles(placed, wanted)
  )

  places = course.stations.map(it => Place { distance: it.distance(), position: it.position })
  for at, row in take figures.write(places, placed, unit, wanted, keeps_apart: true) {
    Figures { distance, position, on_map } = take row
    station = course.stations[at]
    reading = station.reading()
    bend = station.bend(wanted.standard_length, scale: unit.scale_to(wanted))
    corrected: List<Text> = if placed.correction is none {
      []
    } else {
      [F64(reading.direction(placed.correction)).without_exponent()]
    }

    out.write_row(
      [distance, F64(reading.tilt).without_exponent(), F64(reading.azimuth).without_exponent()]
        + position
        + [words.bend(bend), words.verdict(kinks.judge(course, at, gauge))]
        + corrected
        + on_map
    )
  }

  out.take_text()
}

// An inflow that the path doesn't reach has empty cells for its position.
pub fn inflows(course: Path, placed: Placement, all: [Inflow], unit: Unit, wanted: Unit) -> Text {
  var out = csv.Writer.for_people(',')
  titles = ["Name", "MD ({wanted.symbol})"] + position_titles(wanted) + map_titles(placed, wanted)
  out.write_row(titles)

  positions = course.locate_each(all.map(inflow => inflow.distance))
  places =
    List.filled_by(all.size, at => Place { distance: all[at].distance, position: positions[at] })
  for at, row in figures.write(places, placed, unit, wanted, keeps_apart: false) {
    var cells = [all[at].name, row.distance] + row.position + row.on_map
    cells.grow_to(titles.size, "")
    out.write_row(cells)
  }

  out.take_text()
}
