// What one row of a survey says. Its numbers are exact decimals, so that comparing two distances or
// subtracting two directions never depends on how a float was rounded.

// A length in the survey's own unit, which is metres or feet.
pub type Length = Decimal(6)
pub type Degrees = Decimal(6)

pub const hundredth: Length = 0.01

// The most that rounding to the nearest hundredth moves a length.
pub const half_hundredth: Length = 0.005

// The last decimal place of a length, which is what its `units` count.
pub const millionth: Length = 0.000001

pub fn is_in_hundredths(length: Length) -> Bool { length.units % hundredth.units == 0 }

// The longest wells are about 15 km, or 50,000 ft, so anything past this limit is a slip.
pub type Distance = Length where 0 <= it <= 100_000

// 0 is straight down, 90 is level and 180 is straight up.
pub type Tilt = Degrees where 0 <= it <= 180

// A compass direction, clockwise from north. Surveys write north as either 0 or 360.
pub type Azimuth = Degrees where 0 <= it <= 360

// `line` is where the row stands in the pasted text, counting from 1.
pub data Reading { line: Int, distance: Distance, tilt: Tilt, azimuth: Azimuth }

// A hole that points straight down or up has no compass direction, whatever its row says.
pub fn Reading.is_vertical(self) -> Bool { @tilt == 0 or @tilt == 180 }

pub const largest_correction: Degrees = 180

// How far east of the map's north the survey's north is.
pub type Correction = Degrees where -largest_correction <= it <= largest_correction

pub fn corrected(azimuth: Azimuth, by: Correction) -> Azimuth {
  claim result < 360
  claim result == azimuth + by or result == azimuth + by - 360 or result == azimuth + by + 360

  sum: Degrees = azimuth + by
  if sum < 0 { sum + 360 } else if sum >= 360 { sum - 360 } else { sum }
}

// Its direction from the map's north.
pub fn Reading.direction(self, correction: Correction?) -> Azimuth {
  if correction is some(by) { corrected(@azimuth, by) } else { @azimuth }
}

// The turn from one compass direction to another, the short way round. Clockwise is positive.
pub fn turn(from: Azimuth, to: Azimuth) -> Degrees {
  claim -180 < result <= 180
  claim from + result == to or from + result == to + 360 or from + result == to - 360

  change: Degrees = to - from
  if change > 180 { change - 360 } else if change <= -180 { change + 360 } else { change }
}

// Crossing north never looks like a swing round the whole compass.
pub proof fn crossing_north_is_a_small_turn(west_of_north: Azimuth, east_of_north: Azimuth) {
  require west_of_north > 270, east_of_north < 90

  claim turn(west_of_north, east_of_north) == (360 - west_of_north) + east_of_north
  claim turn(east_of_north, west_of_north) == -turn(west_of_north, east_of_north)
}

expect turn(359, 1) == 2
expect turn(1, 359) == -2
expect turn(0, 360) == 0
expect turn(40, 55.5) == 15.5
expect turn(270, 90) == 180
expect corrected(359, 1) == 0 and corrected(360, 0) == 0 and corrected(90, -100) == 350
