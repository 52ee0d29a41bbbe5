// Reads a location, and names each part of it that can't be used.
import ./arc { Position }
import ./location { Field, Location, Part }
import ./reading { Correction, Degrees, Distance, Length }
import ./tie_in { Refusal, TieIn }
import ./typed_number { Flaw }

pub const largest_coordinate: Length = 100_000_000
pub const largest_elevation: Length = 100_000

pub type Coordinate = Length where -largest_coordinate <= it <= largest_coordinate
pub data Coordinates { easting: Coordinate, northing: Coordinate }

// These two are a point's, where `self` is the wellhead's.
pub fn Coordinates.easting_of(self, point: Position) -> F64 { F64(@easting) + point.east }
pub fn Coordinates.northing_of(self, point: Position) -> F64 { F64(@northing) + point.north }

// The wellhead's height above sea level.
pub type Elevation = Length where -largest_elevation <= it <= largest_elevation

pub fn elevation_at(depth: Length, wellhead: Elevation) -> Length { wellhead - depth }

pub type Mistake = bad_number(Field, Flaw) | refused(Refusal)

// The parts of a location that are in use, and what's wrong with any other that was filled in.
pub data Placement {
  coordinates: Coordinates? = none,
  elevation: Elevation? = none,
  correction: Correction? = none,
  tie_in: TieIn? = none,
  mistakes: Map<Part, Mistake> = Map(),
}

spec fn Placement.uses(self, which: Part) -> Bool {
  match which {
    :coordinates => @coordinates is not none
    :elevation => @elevation is not none
    :correction => @correction is not none
    :tie_in => @tie_in is not none
  }
}

// `first` is the distance of the survey's first row, if it has one.
pub fn read(given: Location, first: Distance? = none) -> Placement {
  // A part that's filled in is either used or named, and one that's left out is neither.
  claim every which: Part {
    if given.leaves_out(which) {
      not result.uses(which) and not result.mistakes.has(which)
    } else {
      result.uses(which) != result.mistakes.has(which)
    }
  }

  // A part that's half filled is never used.
  claim every field: Field {
    if given.typed(field).trim().is_empty() { not result.uses(field.within) }
  }

  // A tie-in is only ever used at the first row.
  claim if result.tie_in is some(tie) { first == tie.distance }

  var mistakes = Map<Part, Mistake>()
  coordinates = read_coordinates(given) catch mistake {
    mistakes[:coordinates] = mistake
    none
  }

  elevation = read_elevation(given) catch mistake {
    mistakes[:elevation] = mistake
    none
  }

  correction = read_correction(given) catch mistake {
    mistakes[:correction] = mistake
    none
  }

  tie_in = read_tie_in(given, first) catch mistake {
    mistakes[:tie_in] = mistake
    none
  }

  Placement { coordinates, elevation, correction, tie_in, mistakes }
}

fn read_coordinates(given: Location) -> Coordinates? {
  if given.leaves_out(:coordinates) { return none }
  Coordinates {
    easting: read_coordinate(given, :easting),
    northing: read_coordinate(given, :northing),
  }
}

fn read_coordinate(given: Location, field: Field) -> Coordinate {
  Coordinate.of(read_field(given, field)) else fail out_of_range(given, field)
}

fn read_elevation(given: Location) -> Elevation? {
  if given.leaves_out(:elevation) { return none }
  Elevation.of(read_field(given, :elevation)) else fail out_of_range(given, :elevation)
}

fn read_correction(given: Location) -> Correction? {
  if given.leaves_out(:correction) { return none }
  angle = Degrees.units(read_field(given, :correction).units)
  Correction.of(angle) else fail out_of_range(given, :correction)
}

fn read_tie_in(given: Location, first: Distance?) -> TieIn? {
  if given.leaves_out(:tie_in) { return none }
  (distance, depth) = (read_field(given, :tie_distance), read_field(given, :tie_depth))
  (north, east) = (read_field(given, :tie_north), read_field(given, :tie_east))
  TieIn(distance, depth, north, east, first) catch refusal { fail Mistake.refused(refusal) }
}

fn read_field(given: Location, field: Field) -> Length {
  typed_number.length(given.typed(field).trim(), :location) catch flaw {
    fail Mistake.bad_number(field, flaw)
  }
}

fn out_of_range(given: Location, field: Field) -> Mistake {
  :bad_number(field, :out_of_range(given.typed(field).trim()))
}
