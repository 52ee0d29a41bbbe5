// Reads a location, and names each part of it that can't be used.
import ./arc { Position }
import ./cells
import ./location { Field, Location, Part }
import ./reading { Correction, Degrees, Distance, Length }
import ./tie_in { Refusal, TieIn }

pub type Coordinate = Length where -100_000_000 <= it <= 100_000_000
pub data Coordinates { easting: Coordinate, northing: Coordinate }

// These two are a point's, where `self` is the wellhead's.
pub fn Coordinates.easting_of(self, point: Position) -> F64 { F64(@easting) + point.east }
pub fn Coordinates.northing_of(self, point: Position) -> F64 { F64(@northing) + point.north }

// The wellhead's height above sea level.
pub type Elevation = Length where -100_000 <= it <= 100_000

pub fn elevation_at(depth: Length, wellhead: Elevation) -> Length { wellhead - depth }

pub type Mistake =
  | missing(Field)
  | not_a_number(Field, cell: Text)
  | ambiguous(cell: Text)
  | out_of_range(Field, cell: Text)
  | refused(Refusal)

// The parts of a location that are in use, and what's wrong with any other that was filled in.
pub data Placement {
  coordinates: Coordinates? = none,
  elevation: Elevation? = none,
  correction: Correction? = none,
  tie_in: TieIn? = none,
  mistakes: Map<Part, Mistake> = Map(),
}

spec fn Placement.uses(self, which: Part) -> Bool {
  match which {
    :coordinates => @coordinates is not none
    :elevation => @elevation is not none
    :correction => @correction is not none
    :tie_in => @tie_in is not none
  }
}

// `first` is the distance of the survey's first row, if it has one.
pub fn read(given: Location, first: Distance? = none) -> Placement {
  // A part that's filled in is either used or named, and one that's left out is neither.
  claim every which: Part {
    if given.leaves_out(which) {
      not result.uses(which) and not result.mistakes.has(which)
    } else {
      result.uses(which) != result.mistakes.has(which)
    }
  }

  // A part that's half filled is never used.
  claim every field: Field {
    if given.typed(field).trim().is_empty() { not result.uses(field.within) }
  }

  // A tie-in is only ever used at the first row.
  claim if result.tie_in is some(tie) { first == tie.distance }

  var mistakes = Map<Part, Mistake>()
  coordinates = read_coordinates(given) catch mistake {
    mistakes[:coordinates] = mistake
    none
  }

  elevation = read_elevation(given) catch mistake {
    mistakes[:elevation] = mistake
    none
  }

  correction = read_correction(given) catch mistake {
    mistakes[:correction] = mistake
    none
  }

  tie_in = read_tie_in(given, first) catch mistake {
    mistakes[:tie_in] = mistake
    none
  }

  Placement { coordinates, elevation, correction, tie_in, mistakes }
}

fn read_coordinates(given: Location) -> Coordinates? {
  if given.leaves_out(:coordinates) { return none }
  Coordinates {
    easting: read_within(given, :easting, 100_000_000),
    northing: read_within(given, :northing, 100_000_000),
  }
}

fn read_elevation(given: Location) -> Elevation? {
  if given.leaves_out(:elevation) { none } else { read_within(given, :elevation, 100_000) }
}

fn read_correction(given: Location) -> Correction? {
  if given.leaves_out(:correction) {
    none
  } else {
    Degrees.units(read_within(given, :correction, 180).units)
  }
}

fn read_tie_in(given: Location, first: Distance?) -> TieIn? {
  if given.leaves_out(:tie_in) { return none }
  (distance, depth) = (read_number(given, :tie_distance), read_number(given, :tie_depth))
  (north, east) = (read_number(given, :tie_north), read_number(given, :tie_east))
  TieIn(distance, depth, north, east, first) catch refusal { fail Mistake.refused(refusal) }
}

fn read_within(given: Location, field: Field, most: Length) -> Length {
  value = read_number(given, field)
  if not (-most <= value <= most) { fail Mistake.out_of_range(field, given.typed(field).trim()) }
  value
}

fn read_number(given: Location, field: Field) -> Length {
  cell = given.typed(field).trim()
  if cell.is_empty() { fail Mistake.missing(field) }

  // The sign comes off first, or it would count as a digit and "-125,000" would pass for -125.
  (sign, digits) = split_sign(cell)
  if cells.is_ambiguous(digits) { fail Mistake.ambiguous(cell) }
  size = cells.number(without_millions(digits)) else fail Mistake.not_a_number(field, cell)
  Length.from_float(sign * size, :half_even) else fail Mistake.out_of_range(field, cell)
}

// The page's own minus sign counts too. Two signs are left on, since they make no number.
fn split_sign(cell: Str) -> (F64, Str) {
  (sign, rest) = if (cell.strip_prefix("-") else cell.strip_prefix("−")) is some(digits) {
    (-1.0, digits)
  } else {
    (1.0, cell.strip_prefix("+") else cell)
  }

  if rest.bytes.first() is some('-' | '+') { (1.0, cell) } else { (sign, rest) }
}

// A northing is long enough for a second comma, as in "7,098,765.1", which no distance has.
fn without_millions(digits: Str) -> Text {
  groups = digits.cut('.').0.split(',').list()
  is_grouped = groups.size == 3 and 1 <= groups[0].size <= 3 and groups[1..].all(it => it.size == 3)
  if is_grouped and digits.split(',').list().size == 3 { digits.replace(",", "") } else { digits }
}
