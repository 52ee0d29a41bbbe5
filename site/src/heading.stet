// Directions in space, and the angles that a survey uses for them.
import ./reading { Reading }

pub data Vector { north: F64 = 0.0, east: F64 = 0.0, down: F64 = 0.0 }
pub Vector is vector

pub fn Vector.dot(self, other: Vector) -> F64 {
  @north * other.north + @east * other.east + @down * other.down
}

pub fn Vector.length(self) -> F64 { @dot(self).sqrt() }

// The part of it that's square to a heading, which has to be of length 1.
pub fn Vector.without_part_along(self, heading: Vector) -> Vector { self - heading * @dot(heading) }

// Swung clockwise about the vertical, by an angle in radians.
pub fn Vector.turned(self, angle: F64) -> Vector {
  (cos, sin) = (angle.cos(), angle.sin())
  Vector { north: @north * cos - @east * sin, east: @east * cos + @north * sin, down: @down }
}

// Degrees from straight down.
pub fn Vector.tilt(self) -> F64 { @north.hypot(@east).atan2(@down).to_degrees() }

pub fn Vector.azimuth(self) -> F64 { bearing(@north, @east) }

// The compass direction, in degrees from 0 to 360, of a point that's so far north and east.
pub fn bearing(north: F64, east: F64) -> F64 { east.atan2(north).to_degrees().floor_mod(360.0) }

// The way that the hole points at a reading, as a vector of length 1.
pub fn of(at: Reading) -> Vector {
  (tilt, azimuth) = (F64(at.tilt).to_radians(), F64(at.azimuth).to_radians())
  Vector { north: tilt.sin() * azimuth.cos(), east: tilt.sin() * azimuth.sin(), down: tilt.cos() }
}

// The level direction to the right of the hole, as a vector of length 1.
pub fn right_of(at: Reading) -> Vector {
  azimuth = F64(at.azimuth).to_radians()
  Vector { north: -azimuth.sin(), east: azimuth.cos() }
}

// The angle in radians between two readings' headings, which drillers call the dogleg. This is the
// haversine formula, which stays accurate for the tiny angles where an arc cosine doesn't.
pub fn angle_between(from: Reading, to: Reading) -> F64 {
  (from_tilt, to_tilt) = (F64(from.tilt), F64(to.tilt))
  lean = from_tilt.to_radians().sin() * to_tilt.to_radians().sin()
  turn = F64(reading.turn(from.azimuth, to.azimuth))
  bent = haversine(to_tilt - from_tilt) + lean * haversine(turn)

  // This is 1 - bent, which a subtraction would lose to rounding when the headings are opposite.
  unbent = haversine(180.0 - to_tilt - from_tilt) + lean * haversine(180.0 - turn.abs())
  2.0 * bent.sqrt().atan2(unbent.sqrt())
}

fn haversine(degrees: F64) -> F64 { (degrees.to_radians() / 2.0).sin().powi(2) }
