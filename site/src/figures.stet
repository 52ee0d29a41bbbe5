// Writes where each row of a file is, in the file's unit. How one row is rounded depends on the
// others, so they're written together.
import ./arc { Position }
import ./conversion { Waypoint, convert }
import ./placement { Elevation, Placement }
import ./reading { Distance, Length, half_hundredth, hundredth, is_in_hundredths }
import ./unit { Unit }
import ./words

// A station or an inflow. It has no position if the path doesn't reach it.
pub data Place { distance: Distance, position: Position? }

// A place's cells, of which the lists are empty if it has no position.
pub data Figures { distance: Text, position: List<Text> = [], on_map: List<Text> = [] }

// `unit` is the page's, and `wanted` is the file's. `keeps_apart` is for distances that have to go
// on increasing once they're rounded.
pub fn write(
  places: [Place],
  placed: Placement,
  unit: Unit,
  wanted: Unit,
  keeps_apart: Bool,
) -> List<Figures> {
  descents = if wanted == unit {
    plain(places, placed.elevation)
  } else {
    converted(places, placed.elevation, unit, keeps_apart)
  }

  var rows = List<Figures>()
  for descent in take descents { rows.push(descent.figures(placed, unit.scale_to(wanted))) }
  rows
}

pub fn position_titles(unit: Unit) -> List<Text> {
  ["TVD", "North", "East", "Offset"].map(title => "{title} ({unit.symbol})")
}

pub fn map_titles(placed: Placement, unit: Unit) -> List<Text> {
  var titles = List<Text>()
  if placed.coordinates is not none { titles += ["Easting", "Northing"] }
  if placed.elevation is not none { titles.push("Elevation") }
  titles.map(title => "{title} ({unit.symbol})")
}

// A place, with the cells that the rule about depth ties to other rows already written.
data Descent { position: Position?, distance: Text, depth: Text = "", elevation: Text = "" }

// Adds the cells that are each rounded by themselves.
fn Descent.figures(take self, placed: Placement, scale: F64) -> Figures {
  Descent { position, distance, depth, elevation } = take self
  at = position else return Figures { distance }
  var from_wellhead: List<Text> = [depth], on_map = List<Text>()
  for length in [at.north, at.east, at.offset()] {
    from_wellhead.push(two_decimals(length * scale))
  }

  if placed.coordinates is some(wellhead) {
    on_map.push(two_decimals(wellhead.easting_of(at) * scale))
    on_map.push(two_decimals(wellhead.northing_of(at) * scale))
  }

  if placed.elevation is not none { on_map.push(elevation) }
  Figures { distance, position: from_wellhead, on_map }
}

// A depth that was rounded more coarsely than the distances could outgrow them. So it's only
// rounded in a file whose distances are all in hundredths.
fn plain(places: [Place], elevation: Elevation?) -> List<Descent> {
  is_rounded = places.all(place => is_in_hundredths(place.distance))
  places.map(place => {
    var row = Descent { position: place.position, distance: words.exact(place.distance) }
    depth = place.position?.depth else return row
    row.depth = if is_rounded { two_decimals(F64(to_hundredths(depth))) } else { "{depth}" }

    // Rounding could put an elevation too far from the wellhead's, unless that's in hundredths too.
    wellhead = elevation else return row
    row.elevation = if is_rounded and is_in_hundredths(wellhead) {
      two_decimals(F64(placement.elevation_at(to_hundredths(depth), wellhead)))
    } else {
      "{placement.elevation_at(depth, wellhead)}"
    }

    row
  })
}

fn converted(
  places: [Place],
  elevation: Elevation?,
  from: Unit,
  keeps_apart: Bool,
) -> List<Descent> {
  exact = places.map(place => convert(place.distance, from))
  written = if keeps_apart {
    conversion.round_apart(exact)
  } else {
    exact.map(it => conversion.nearest(it))
  }

  // Only the rows that the path reaches have a level to round.
  var rows = List<Descent>(), reached = List<Size>(), points = List<Waypoint>()
  for at, place in places {
    rows.push(Descent { position: place.position, distance: two_decimals_or_more(written[at]) })
    depth = place.position?.depth else continue
    reached.push(at)
    points.push(Waypoint { distance: exact[at], written: written[at], level: convert(depth, from) })
  }

  for at, depth in conversion.round_levels(0, points) {
    rows[reached[at]].depth = two_decimals_or_more(depth)
  }

  // These are rounded by themselves. The wellhead's less a rounded depth could be out by 0.015.
  wellhead = convert(elevation else return rows, from)
  heights = points.map(point => Waypoint { ..point, level: wellhead - point.level })
  for at, height in conversion.round_levels(wellhead, heights) {
    rows[reached[at]].elevation = two_decimals_or_more(height)
  }

  rows
}

// Adding zero turns a rounded −0 into a plain 0.
fn two_decimals(value: F64) -> Text { (value.round_to(2) + 0.0).to_fixed(2) }

fn two_decimals_or_more(length: Length) -> Text {
  if is_in_hundredths(length) { two_decimals(F64(length)) } else { words.exact(length) }
}

// A tie always goes deeper, since two that went opposite ways would add a hundredth between them.
fn to_hundredths(depth: Length) -> Length {
  claim is_in_hundredths(result) and (result - depth).abs() <= 0.005

  hundredth * (depth + half_hundredth).units.floor_div(hundredth.units)
}

pub proof fn rounding_keeps_the_depth_rule(upper: Length, lower: Length, drilled: Length) {
  require is_in_hundredths(drilled) and (lower - upper).abs() <= drilled

  claim (to_hundredths(lower) - to_hundredths(upper)).abs() <= drilled
}

// A depth of 0 stays 0, so the upper point may be the wellhead.
pub proof fn rounding_keeps_the_rule_for_elevations(
  wellhead: Elevation,
  upper: Length,
  lower: Length,
  drilled: Length,
) {
  require is_in_hundredths(wellhead)
    and is_in_hundredths(drilled)
    and (lower - upper).abs() <= drilled

  spec high = placement.elevation_at(to_hundredths(upper), wellhead)
  spec low = placement.elevation_at(to_hundredths(lower), wellhead)
  claim is_in_hundredths(low) and (high - low).abs() <= drilled
  claim if upper == 0 { high == wellhead }
}
