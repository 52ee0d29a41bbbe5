// The sentences that explain a station.
import ./arc { Arc, Position }
import ./kinks { Trial }
import ./path { Spot, Station }
import ./placement { Elevation, Placement }
import ./reading { Correction, Degrees, Reading }
import ./unit { Unit }
import ./words { degrees, length }

// A length under this is shown as 0.0, so a sentence treats it as nothing.
pub const negligible = 0.05

pub fn depth(station: Station, unit: Unit) -> Text {
  if station.distance() == 0 {
    return "This is the wellhead, which every depth is measured from."
  }

  (drilled, reached) = (F64(station.distance()), F64(station.position.depth))
  ends = "{length(drilled, unit)} of hole ends {length(reached.abs(), unit)} {if reached > -negligible { "below" } else { "above" }} the wellhead"
  if station.is_tie_in() { return "By the tie-in, {ends}." }

  gained = F64(station.position.depth - station.start.depth)
  course = if gained.abs() < negligible {
    "stayed level"
  } else {
    "{if gained > 0.0 { "went down" } else { "climbed" }} {length(gained.abs(), unit)}"
  }

  "{ends}. The last {length(F64(station.arc.length()), unit)} of it {course}."
}

pub fn offset(position: Position, unit: Unit) -> Text {
  if position.offset() < negligible { return "It hasn't moved sideways from the wellhead." }
  "It's {coordinates(position, unit)} of the wellhead, on a bearing of {words.bearing(position.bearing())}."
}

// As in "30.0 m north and 4.5 m west".
pub fn coordinates(position: Position, unit: Unit) -> Text {
  north = "{length(position.north.abs(), unit)} {if position.north > -negligible { "north" } else { "south" }}"
  east = "{length(position.east.abs(), unit)} {if position.east > -negligible { "east" } else { "west" }}"
  "{north} and {east}"
}

// As in "Easting 512,401.1 m, northing 7,098,765.1 m, elevation −22.5 m", for the parts in use.
pub fn on_map(position: Position, placed: Placement, unit: Unit) -> Text? {
  height = placed.elevation.map(it => length(F64(placement.elevation_at(position.depth, it)), unit))
  wellhead = placed.coordinates else return "Elevation {try height}"
  across = "Easting {length(wellhead.easting_of(position), unit)}, northing {length(wellhead.northing_of(position), unit)}"
  if height is some(it) { "{across}, elevation {it}" } else { across }
}

// How an easting or a northing follows from the wellhead's. `ahead` is the way that it grows.
pub fn coordinate(wellhead: F64, moved: F64, ahead: Str, behind: Str, unit: Unit) -> Text {
  (sum, way) = if moved > -negligible { ("plus", ahead) } else { ("less", behind) }
  "It's the wellhead's {length(wellhead, unit)}, {sum} {length(moved.abs(), unit)} to the {way}."
}

pub fn elevation(position: Position, wellhead: Elevation, unit: Unit) -> Text {
  height = F64(placement.elevation_at(position.depth, wellhead))
  side = if height.abs() < negligible { "at" } else if height > 0.0 { "above" } else { "below" }
  "It's {side} sea level: the wellhead's {length(F64(wellhead), unit)}, less the true depth."
}

pub fn bend(arc: Arc, unit: Unit, correction: Correction? = none) -> Text {
  if arc.length() == 0 { return "There's no hole above it to bend." }
  stretch = "the {length(F64(arc.length()), unit)} from {source(arc.from)}"
  angle = arc.bend.to_degrees()
  if angle < 0.005 { return "The hole runs straight for {stretch}." }

  radius = length(F64(arc.length()) / arc.bend, unit)
  "The hole bends {words.number(angle, 2)}° in {stretch}, on a circle of radius {radius}."
    + " {tilt_change(arc.to.tilt - arc.from.tilt)}{direction_change(arc.from, arc.to, correction)}."
    + (if arc.is_reversal() {
      " It turns right round, so which side it swings to is a guess."
    } else {
      ""
    })
}

pub fn source(from: Reading) -> Text {
  if from.line == 0 { "the wellhead (taken as vertical)" } else { "line {from.line}" }
}

fn tilt_change(change: Degrees) -> Text {
  if change == 0 { return "Its tilt holds" }
  "Its tilt {if change > 0 { "grows" } else { "eases" }} by {degrees(change.abs())}"
}

fn direction_change(from: Reading, to: Reading, correction: Correction?) -> Text {
  if from.is_vertical() or to.is_vertical() { return "" }
  turn = reading.turn(from.azimuth, to.azimuth)
  if turn == 0 { return ", and its direction holds" }
  crossing = if from.direction(correction) + turn == to.direction(correction) {
    ""
  } else {
    ", across north"
  }

  ", and it turns {degrees(turn.abs())} to the {if turn > 0 { "right" } else { "left" }}{crossing}"
}

pub fn kink(trial: Trial, unit: Unit) -> Text {
  left = trial.bypass.sharpness(unit.standard_length)
  "The hole swings out to this reading and back. Leaving it out would ease the bend from {trial.peak}° to {words.sharpness(left, unit)}."
}

// What a reading would say if it lay on the arc that joins its neighbours. It's for checking a row,
// so the arc is an uncorrected one.
pub fn expected(bypass: Arc, suspect: Reading, correction: Correction?) -> Text {
  heading = bypass.heading_after(suspect.distance - bypass.from.distance)
  (tilt, direction) = (words.number(heading.tilt(), 1), words.number(heading.azimuth(), 1))
  if tilt == "0.0" {
    return "Its neighbours suggest that the hole is vertical here."
  }

  "Its neighbours suggest a tilt of {tilt}° and a direction of {direction}°."
    + (if correction is none { "" } else { " That's before the north correction." })
}

// Which readings a point of the hole lies between. `below` is the station that its arc leads to.
pub fn whereabouts(spot: Spot, below: Station, unit: Unit) -> Text {
  line = below.reading().line
  if below.is_tie_in() { return "It's right at the tie-in, on line {line}." }
  if spot.distance == below.distance() { return "It's right at the reading on line {line}." }
  along = length(F64(spot.distance - below.arc.from.distance), unit)
  "It's {along} along the arc from {source(below.arc.from)} to line {line}."
}

pub fn direction_at(spot: Spot) -> Text {
  if not (0.05 <= spot.heading.tilt() <= 179.95) { return "The hole is vertical here." }
  "The hole is heading {words.bearing(spot.heading.azimuth())} here."
}
