// The results as CSV files, for a spreadsheet or a reservoir model.
import csv
import ./arc { Position }
import ./kinks { Gauge }
import ./path { Path }
import ./placement { Elevation, Placement }
import ./project { Inflow }
import ./reading { Length, hundredth, is_in_hundredths }
import ./unit { Unit }
import ./words

// Its first three columns are the survey, so the page can open this file again.
pub fn stations(course: Path, placed: Placement, gauge: Gauge, unit: Unit) -> Text {
  var out = csv.Writer.for_programs(',')
  out.write_row(
    ["MD ({unit.symbol})", "Inclination (deg)", "Azimuth (deg)"]
      + position_titles(unit)
      + ["Dogleg (deg {words.per_length(unit)})", "Finding"]
      + (if placed.correction is none { [] } else { ["Corrected azimuth (deg)"] })
      + map_titles(placed, unit)
  )

  is_rounded = course.stations.all(station => is_in_hundredths(station.distance()))
  for at, station in course.stations {
    reading = station.reading()
    corrected: List<Text> = if placed.correction is none {
      []
    } else {
      [F64(reading.direction(placed.correction)).without_exponent()]
    }

    out.write_row(
      [
        words.exact(reading.distance),
        F64(reading.tilt).without_exponent(),
        F64(reading.azimuth).without_exponent(),
      ]
        + position_cells(station.position, is_rounded)
        + [words.bend(station, gauge), words.verdict(kinks.judge(course, at, gauge))]
        + corrected
        + map_cells(station.position, placed, is_rounded)
    )
  }

  out.take_text()
}

// An inflow that the path doesn't reach has empty cells for its position.
pub fn inflows(course: Path, placed: Placement, all: [Inflow], unit: Unit) -> Text {
  var out = csv.Writer.for_people(',')
  titles = position_titles(unit) + map_titles(placed, unit)
  out.write_row(["Name", "MD ({unit.symbol})"] + titles)
  is_rounded = all.all(inflow => is_in_hundredths(inflow.distance))
  positions = course.locate_each(all.map(inflow => inflow.distance))
  for at, inflow in all {
    cells: List<Text> = if positions[at] is some(position) {
      position_cells(position, is_rounded) + map_cells(position, placed, is_rounded)
    } else {
      List.filled(titles.size, "")
    }

    out.write_row([inflow.name, words.exact(inflow.distance)] + cells)
  }

  out.take_text()
}

fn position_titles(unit: Unit) -> List<Text> {
  ["TVD", "North", "East", "Offset"].map(title => "{title} ({unit.symbol})")
}

// A depth that was rounded more coarsely than the distances could outgrow them. So it's only
// rounded in a file whose distances are all in hundredths.
fn position_cells(position: Position, is_rounded: Bool) -> List<Text> {
  depth = if is_rounded { figure(F64(to_hundredths(position.depth))) } else { "{position.depth}" }
  [depth, figure(position.north), figure(position.east), figure(position.offset())]
}

fn map_titles(placed: Placement, unit: Unit) -> List<Text> {
  var titles = List<Text>()
  if placed.coordinates is not none { titles += ["Easting", "Northing"] }
  if placed.elevation is not none { titles.push("Elevation") }
  titles.map(title => "{title} ({unit.symbol})")
}

fn map_cells(position: Position, placed: Placement, is_rounded: Bool) -> List<Text> {
  var cells = List<Text>()
  if placed.coordinates is some(wellhead) {
    cells += [figure(wellhead.easting_of(position)), figure(wellhead.northing_of(position))]
  }

  // Rounding could put an elevation too far from the wellhead's, unless that's in hundredths too.
  if placed.elevation is some(wellhead) {
    cells.push(
      if is_rounded and is_in_hundredths(wellhead) {
        figure(F64(placement.elevation_at(to_hundredths(position.depth), wellhead)))
      } else {
        "{placement.elevation_at(position.depth, wellhead)}"
      }
    )
  }

  cells
}

// Adding zero turns a rounded −0 into a plain 0.
fn figure(value: F64) -> Text { (value.round_to(2) + 0.0).to_fixed(2) }

// A tie always goes deeper, since two that went opposite ways would add a hundredth between them.
fn to_hundredths(depth: Length) -> Length {
  claim is_in_hundredths(result) and (result - depth).abs() <= 0.005

  hundredth * (depth + 0.005).units.floor_div(hundredth.units)
}

pub proof fn rounding_keeps_the_depth_rule(upper: Length, lower: Length, drilled: Length) {
  require is_in_hundredths(drilled) and (lower - upper).abs() <= drilled

  claim (to_hundredths(lower) - to_hundredths(upper)).abs() <= drilled
}

// A depth of 0 stays 0, so the upper point may be the wellhead.
pub proof fn rounding_keeps_the_rule_for_elevations(
  wellhead: Elevation,
  upper: Length,
  lower: Length,
  drilled: Length,
) {
  require is_in_hundredths(wellhead)
    and is_in_hundredths(drilled)
    and (lower - upper).abs() <= drilled

  spec high = placement.elevation_at(to_hundredths(upper), wellhead)
  spec low = placement.elevation_at(to_hundredths(lower), wellhead)
  claim is_in_hundredths(low) and (high - low).abs() <= drilled
  claim if upper == 0 { high == wellhead }
}
