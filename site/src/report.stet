// The results as CSV files, for a spreadsheet or a reservoir model.
import csv
import ./arc { Position }
import ./conversion { Point, convert }
import ./kinks { Gauge }
import ./path { Path }
import ./placement { Elevation, Placement }
import ./project { Inflow }
import ./reading { Distance, Length, hundredth, is_in_hundredths }
import ./unit { Unit }
import ./words

// Its first three columns are the survey, so the page can open this file again. `unit` is the
// page's, and `wanted` is the file's.
pub fn stations(course: Path, placed: Placement, gauge: Gauge, unit: Unit, wanted: Unit) -> Text {
  var out = csv.Writer.for_programs(',')
  out.write_row(
    ["MD ({wanted.symbol})", "Inclination (deg)", "Azimuth (deg)"]
      + position_titles(wanted)
      + ["Dogleg (deg {words.per_length(wanted)})", "Finding"]
      + (if placed.correction is none { [] } else { ["Corrected azimuth (deg)"] })
      + map_titles(placed, wanted)
  )

  distances = course.stations.map(station => station.distance())
  depths = course.stations.map(station => some(station.position.depth))
  descents = if wanted == unit {
    plain(distances, depths, placed)
  } else {
    written = conversion.round_apart(distances.map(distance => convert(distance, unit)))
    converted(distances, written, depths, placed, unit)
  }

  scale = unit.scale_to(wanted)
  for at, station in course.stations {
    reading = station.reading()
    corrected: List<Text> = if placed.correction is none {
      []
    } else {
      [F64(reading.direction(placed.correction)).without_exponent()]
    }

    bend = words.bend(station.bend(wanted.standard_length, scale: scale))
    out.write_row(
      [
        descents[at].distance,
        F64(reading.tilt).without_exponent(),
        F64(reading.azimuth).without_exponent(),
      ]
        + position_cells(station.position, descents[at], scale)
        + [bend, words.verdict(kinks.judge(course, at, gauge))]
        + corrected
        + map_cells(station.position, placed, descents[at], scale)
    )
  }

  out.take_text()
}

// An inflow that the path doesn't reach has empty cells for its position.
pub fn inflows(course: Path, placed: Placement, all: [Inflow], unit: Unit, wanted: Unit) -> Text {
  var out = csv.Writer.for_people(',')
  titles = position_titles(wanted) + map_titles(placed, wanted)
  out.write_row(["Name", "MD ({wanted.symbol})"] + titles)
  distances = all.map(inflow => inflow.distance)
  positions = course.locate_each(distances)
  depths = positions.map(position => position?.depth)
  descents = if wanted == unit {
    plain(distances, depths, placed)
  } else {
    written = distances.map(distance => conversion.nearest(convert(distance, unit)))
    converted(distances, written, depths, placed, unit)
  }

  scale = unit.scale_to(wanted)
  for at, inflow in all {
    cells: List<Text> = if positions[at] is some(position) {
      position_cells(position, descents[at], scale)
        + map_cells(position, placed, descents[at], scale)
    } else {
      List.filled(titles.size, "")
    }

    out.write_row([inflow.name, descents[at].distance] + cells)
  }

  out.take_text()
}

// The cells of a row that the rule about depth ties together, so that how they're rounded depends
// on the other rows.
data Descent { distance: Text, depth: Text = "", elevation: Text = "" }

// A depth that was rounded more coarsely than the distances could outgrow them. So it's only
// rounded in a file whose distances are all in hundredths.
fn plain(distances: [Distance], depths: [Length?], placed: Placement) -> List<Descent> {
  is_rounded = distances.all(distance => is_in_hundredths(distance))
  var rows = distances.map(distance => Descent { distance: words.exact(distance) })
  for at, known in depths {
    depth = known else continue
    rows[at].depth = if is_rounded { figure(F64(to_hundredths(depth))) } else { "{depth}" }

    // Rounding could put an elevation too far from the wellhead's, unless that's in hundredths too.
    wellhead = placed.elevation else continue
    rows[at].elevation = if is_rounded and is_in_hundredths(wellhead) {
      figure(F64(placement.elevation_at(to_hundredths(depth), wellhead)))
    } else {
      "{placement.elevation_at(depth, wellhead)}"
    }
  }

  rows
}

// `written` has the distances, converted and rounded.
fn converted(
  distances: [Distance],
  written: [Length],
  depths: [Length?],
  placed: Placement,
  from: Unit,
) -> List<Descent> {
  var rows = written.map(distance => Descent { distance: short_figure(distance) })
  var reached = List<Size>(), points = List<Point>()
  for at, known in depths {
    level = convert(known else continue, from)
    reached.push(at)
    points.push(Point { distance: convert(distances[at], from), written: written[at], level })
  }

  for at, depth in conversion.round_levels(0, points) {
    rows[reached[at]].depth = short_figure(depth)
  }

  // These are rounded by themselves. The wellhead's less a rounded depth could be out by 0.015.
  if placed.elevation is some(elevation) {
    wellhead = convert(elevation, from)
    heights = points.map(point => Point { ..point, level: wellhead - point.level })
    for at, height in conversion.round_levels(wellhead, heights) {
      rows[reached[at]].elevation = short_figure(height)
    }
  }

  rows
}

fn position_titles(unit: Unit) -> List<Text> {
  ["TVD", "North", "East", "Offset"].map(title => "{title} ({unit.symbol})")
}

fn position_cells(position: Position, descent: Descent, scale: F64) -> List<Text> {
  [descent.depth] + [position.north, position.east, position.offset()].map(it => figure(it * scale))
}

fn map_titles(placed: Placement, unit: Unit) -> List<Text> {
  var titles = List<Text>()
  if placed.coordinates is not none { titles += ["Easting", "Northing"] }
  if placed.elevation is not none { titles.push("Elevation") }
  titles.map(title => "{title} ({unit.symbol})")
}

fn map_cells(position: Position, placed: Placement, descent: Descent, scale: F64) -> List<Text> {
  var cells = List<Text>()
  if placed.coordinates is some(wellhead) {
    cells += [wellhead.easting_of(position), wellhead.northing_of(position)].map(
      it => figure(it * scale)
    )
  }

  if placed.elevation is not none { cells.push(descent.elevation) }
  cells
}

// Adding zero turns a rounded −0 into a plain 0.
fn figure(value: F64) -> Text { (value.round_to(2) + 0.0).to_fixed(2) }

// With two decimals, or all that it has if that's more.
fn short_figure(length: Length) -> Text {
  if is_in_hundredths(length) { figure(F64(length)) } else { words.exact(length) }
}

// A tie always goes deeper, since two that went opposite ways would add a hundredth between them.
fn to_hundredths(depth: Length) -> Length {
  claim is_in_hundredths(result) and (result - depth).abs() <= 0.005

  hundredth * (depth + 0.005).units.floor_div(hundredth.units)
}

pub proof fn rounding_keeps_the_depth_rule(upper: Length, lower: Length, drilled: Length) {
  require is_in_hundredths(drilled) and (lower - upper).abs() <= drilled

  claim (to_hundredths(lower) - to_hundredths(upper)).abs() <= drilled
}

// A depth of 0 stays 0, so the upper point may be the wellhead.
pub proof fn rounding_keeps_the_rule_for_elevations(
  wellhead: Elevation,
  upper: Length,
  lower: Length,
  drilled: Length,
) {
  require is_in_hundredths(wellhead)
    and is_in_hundredths(drilled)
    and (lower - upper).abs() <= drilled

  spec high = placement.elevation_at(to_hundredths(upper), wellhead)
  spec low = placement.elevation_at(to_hundredths(lower), wellhead)
  claim is_in_hundredths(low) and (high - low).abs() <= drilled
  claim if upper == 0 { high == wellhead }
}
