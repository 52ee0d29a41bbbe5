// The results as CSV files, for a spreadsheet or a reservoir model.
import csv
import ./arc { Position }
import ./kinks { Gauge }
import ./path { Path }
import ./project { Inflow }
import ./unit { Unit }
import ./words

// Its first three columns are the survey, so the page can open this file again.
pub fn stations(course: Path, gauge: Gauge, unit: Unit) -> Text {
  var out = csv.Writer.for_programs(',')
  out.write_row(
    ["MD ({unit.symbol})", "Inclination (deg)", "Azimuth (deg)"]
      + position_titles(unit)
      + ["Dogleg (deg {words.per_length(unit)})", "Finding"]
  )

  for at, station in course.stations {
    reading = station.reading()
    out.write_row(
      [
        words.exact(reading.distance),
        F64(reading.tilt).without_exponent(),
        F64(reading.azimuth).without_exponent(),
      ]
        + position_cells(station.position)
        + ["{gauge.measure(station.arc)}", words.verdict(kinks.judge(course, at, gauge))]
    )
  }

  out.take_text()
}

// An inflow that the path doesn't reach has empty cells for its position.
pub fn inflows(course: Path, all: [Inflow], unit: Unit) -> Text {
  var out = csv.Writer.for_people(',')
  out.write_row(["Name", "MD ({unit.symbol})"] + position_titles(unit))
  for inflow in all {
    cells: List<Text> = if course.locate(inflow.distance) is some(spot) {
      position_cells(spot.position)
    } else {
      ["", "", "", ""]
    }

    out.write_row([inflow.name, words.exact(inflow.distance)] + cells)
  }

  out.take_text()
}

fn position_titles(unit: Unit) -> List<Text> {
  ["TVD", "North", "East", "Offset"].map(title => "{title} ({unit.symbol})")
}

// Adding zero turns a rounded −0 into a plain 0.
fn position_cells(position: Position) -> List<Text> {
  [F64(position.depth), position.north, position.east, position.offset()].map(
    value => (value.round_to(2) + 0.0).to_fixed(2)
  )
}
