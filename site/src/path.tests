import math { pi }
import ./helpers { Leg, Row, last_station, path_of, rows_of }
import ./reading { Azimuth, Correction, Degrees, Tilt }

fn is_at(position: Position, north: F64, east: F64, depth: F64) -> Bool {
  position.north.is_near(north, 0.001)
    and position.east.is_near(east, 0.001)
    and F64(position.depth).is_near(depth, 0.001)
}

test "a vertical well is exactly as deep as it's long, whatever its compass says" {
  position = last_station([(0, 0, 0), (0.1, 0, 200), (1234.5, 0, 77)]).position
  expect position.depth == 1234.5 and position.offset() == 0.0
}

test "a straight slanted well is the long side of a triangle" {
  expect is_at(last_station([(0, 60, 90), (200, 60, 90)]).position, 0.0, 173.205, 100.0)
}

test "a bend from vertical to level is a quarter of a circle" {
  station = last_station([(0, 0, 0), (300, 90, 180)])
  expect is_at(station.position, -600.0 / pi, 0.0, 600.0 / pi)
  expect station.arc.sharpness(30) == 9 and station.arc.sharpness(100) == 30
}

test "a survey that begins underground is joined to a vertical wellhead" {
  expect is_at(last_station([(300, 90, 90)]).position, 0.0, 600.0 / pi, 600.0 / pi)
}

test "from 359 degrees to 1 is a bend of two degrees, and heads north" {
  station = last_station([(0, 90, 359), (30, 90, 1)])
  expect station.arc.sharpness(30) == 2
  expect is_at(station.position, 29.998, 0.0, 0.0)
}

test "a well that's tilted past level climbs" {
  expect is_at(last_station([(0, 120, 0), (100, 120, 0)]).position, 86.603, 0.0, -50.0)
}

test "a hole that turns right round makes a half circle to its right" {
  station = last_station([(0, 90, 0), (100, 90, 180)])
  expect station.arc.is_reversal()
  expect is_at(station.position, 0.0, 200.0 / pi, 0.0)
  expect is_at(last_station([(0, 0, 0), (100, 180, 0)]).position, 0.0, 200.0 / pi, 0.0)
}

fn handbook_dogleg(from: Row, to: Row) -> F64 {
  (i1, i2, turned) = (F64(from.1) * pi / 180.0, F64(to.1) * pi / 180.0, F64(to.2) - F64(from.2))
  cosine = (i2 - i1).cos() - i1.sin() * i2.sin() * (1.0 - (turned * pi / 180.0).cos())
  cosine.clamp(-1.0, 1.0).acos()
}

// The method as the drilling handbooks print it, which shares nothing with arc.stet. It gives the
// move north, east and down, or none for a reversal, where its ratio factor is infinite.
fn handbook_move(from: Row, to: Row) -> (F64, F64, F64)? {
  (i1, a1) = (F64(from.1) * pi / 180.0, F64(from.2) * pi / 180.0)
  (i2, a2) = (F64(to.1) * pi / 180.0, F64(to.2) * pi / 180.0)
  dogleg = handbook_dogleg(from, to)
  if dogleg > pi - 1e-6 { return none }
  ratio = if dogleg < 1e-6 { 1.0 } else { 2.0 / dogleg * (dogleg / 2.0).tan() }
  scale = (F64(to.0) - F64(from.0)) / 2.0 * ratio
  (
    scale * (i1.sin() * a1.cos() + i2.sin() * a2.cos()),
    scale * (i1.sin() * a1.sin() + i2.sin() * a2.sin()),
    scale * (i1.cos() + i2.cos()),
  )
}

test "every station is where the handbook's formula puts it" (legs: List<Leg>) {
  rows = rows_of(legs)
  var above: Row = (0, 0, 0), north = 0.0, east = 0.0, depth = 0.0
  for i, station in path_of(rows).stations {
    move = handbook_move(above, rows[i]) else return
    (north, east, depth) = (north + move.0, east + move.1, depth + move.2)
    expect is_at(station.position, north, east, depth)
    above = rows[i]
  }
}

// The claims about suspects take this measure on trust.
test "every bend is as sharp as the handbook says, to the hundredth that's shown" (
  legs: List<Leg>,
) {
  (rows, standard_length) = (rows_of(legs), each(30, 100))
  var above: Row = (0, 0, 0)
  for i, station in path_of(rows).stations {
    degrees = handbook_dogleg(above, rows[i]) * 180.0 / pi
    expected = degrees * F64(standard_length) / F64(legs[i].length)

    // An arc cosine is only good to a millionth of a degree or so.
    expect F64(station.arc.sharpness(standard_length)).is_near(expected, 0.0053)
    above = rows[i]
  }
}

// That each arc leaves along its first reading's heading is proved, but for the trigonometry.
test "each arc arrives heading the way that the next one leaves, so the hole has no corner" (
  legs: List<Leg>,
) {
  stations = path_of(rows_of(legs)).stations
  for at in 1..stations.size {
    (above, below) = (stations[at - 1].arc, stations[at].arc)
    expect (above.heading_after(above.length()) - below.heading_after(0)).length() < 1e-11
  }
}

test "turning the compass changes no depth and no bend, wherever north falls" (
  legs: List<Leg>,
  by: u8,
) {
  turned = legs.map(leg => Leg { ..leg, azimuth: (leg.azimuth + by) % 360 })
  others = path_of(rows_of(turned)).stations
  for i, station in path_of(rows_of(legs)).stations {
    expect F64(station.position.depth).is_near(F64(others[i].position.depth), 0.001)
    expect station.arc.bend.is_near(others[i].arc.bend, 1e-6)
  }
}

test "a point between two stations is on their arc, and not on the straight line between them" {
  spot = path_of([(0, 0, 0), (100, 0, 0), (400, 90, 90)]).locate(200) else panic("it's in the well")

  // A third of the way round a quarter circle is 30 degrees.
  radius = 600.0 / pi
  expect is_at(spot.position, 0.0, radius * (1.0 - 0.75.sqrt()), 100.0 + radius / 2.0)
  expect spot.heading.tilt().is_near(30.0, 1e-9) and spot.heading.azimuth().is_near(90.0, 1e-9)
  expect spot.station == 2
}

test "halfway from 359 degrees to 1, the hole heads north and not south" {
  spot = path_of([(0, 90, 359), (30, 90, 1)]).locate(15) else panic("it's in the well")
  expect spot.heading.north.is_near(1.0, 1e-9)
}

test "the wellhead and the last reading can be found, but nothing beyond" {
  path = path_of([(50, 0, 0), (100, 0, 0)])
  expect path.locate(0)?.position.depth == 0
  expect path.locate(100)?.position.depth == 100
  expect path.locate(100.000001) is none
  expect path_of([]).locate(0) is none
}

test "a reading added at a located point doesn't move the well" (
  first: Leg,
  second: Leg,
  share: u8,
) {
  rows = rows_of([first, second])
  path = path_of(rows)

  // Near a reversal, rounding an angle swings the arc.
  if path.stations[1].arc.bend > 3.0 { return }
  distance = rows[0].0 + (Length(second.length) * (1 + Int(share))).div(257, :down)
  spot = path.locate(distance) else panic("it's in the well")
  tilt = Degrees.from_float(spot.heading.tilt(), :half_even) else panic("it's an angle")
  azimuth = Degrees.from_float(spot.heading.azimuth(), :half_even) else panic("it's an angle")

  finer = path_of([rows[0], (distance, tilt, azimuth), rows[1]]).stations
  expect finer[1].position.distance_to(spot.position) < 0.001
  expect finer[2].position.distance_to(path.stations[1].position) < 0.001
}

test "a depth is moved by a millionth to keep the rule, and is left alone if it keeps it" {
  expect settled(89.999999, 100, 10) == 90 and settled(110.000001, 100, 10) == 110
  expect [Length(90), 95.5, 110].all(depth => settled(depth, 100, 10) == depth)
}

// This hole falls short of vertical by half a millionth at 90,936, so there rounding goes either
// way.
test "a point where rounding would break the rule about depth is found all the same" {
  var moved = 0
  for step in 0..400 {
    length = Distance(90_934 + Length.units(step * 10_001))
    path = path_of([(0, 0.00019, 0), (length, 0.00019, 0)])
    (station, along) = (path.stations[1], Distance(length - 0.3))
    spot = path.locate(along) else panic("it's in the well")
    expect station.position.depth - spot.position.depth <= 0.3
    if spot.position.depth != station.arc.move_after(along).depth { moved += 1 }
  }

  expect moved > 0
}

// A few thousandths of a degree from straight down or up, where depth and distance all but agree.
fn steepened(tilt: Tilt) -> Tilt {
  lean = tilt.div(20_000, :down)
  if tilt > 90 { 180 - lean } else { lean }
}

// The rule about depth is checked on every call, and no survey may trip that check.
test "any point of any well is found, however close it is to vertical or to a station" (
  legs: List<Leg>,
  is_steep: Bool,
) {
  path = path_of(rows_of(legs[..min(legs.size, 3)]).map(row => {
    (Distance(row.0 * 111), if is_steep { steepened(row.1) } else { row.1 }, row.2)
  }))

  for station in path.stations {
    expect path.locate(station.distance())?.position == station.position
    for gap in [millionth, 0.001, 1, 40] {
      expect path.locate(Distance(station.distance() - gap)) is not none
      expect path.locate(Distance(station.arc.from.distance + gap)) is not none
    }
  }
}

test "a corrected well is where it would be if each of its directions had been retyped" (
  legs: List<Leg>,
  by: Correction,
) {
  rows = [Row((0, 0, 0))] + rows_of(legs[..min(legs.size, 8)])
  retyped = path_of(rows.map(row => {
    (row.0, row.1, Azimuth(Degrees.units((row.2 + by).units.floor_mod(360_000_000))))
  }))

  (plain, turned) = (path_of(rows), path_of(rows, by))
  for distance in rows.flat_map(row => [row.0, Distance(row.0.div(3, :down))]) {
    spot = turned.locate(distance) else panic("it's in the well")
    expected = retyped.locate(distance) else panic("it's in the well")
    expect spot.position.distance_to(expected.position) < 0.001
    expect (spot.heading - expected.heading).length() < 1e-9
    expect spot.position.depth == plain.locate(distance)?.position.depth
  }
}

test "a tied well is the same well from its first row on, moved to start exactly at the tie-in" (
  first: Leg,
  others: List<Leg>,
  by: Correction,
) {
  rows = rows_of([first] + others[..min(others.size, 6)])
  top = rows[0].0
  tie = TieIn(top, top.div(each(2, 3), :down) * each(1, -1), -0.1, 0.7, top)
  tied = path_of(rows, by, tie)
  expect tied.stations[0].position == Position { north: -0.1, east: 0.7, depth: tie.depth }
  expect tied.locate(0) is none and tied.locate(Distance(top - millionth)) is none

  from_zero = path_of(rows.map(row => (Distance(row.0 - top), row.1, row.2)), by)
  for along in rows.flat_map(row => [row.0 - top, (row.0 - top).div(3, :down)]) {
    expected = from_zero.locate(Distance(along)) else panic("it's in the well")
    spot = tied.locate(Distance(top + along)) else panic("it's in the well")
    expect spot.position.distance_to(tie.position().plus(expected.position)) < 1e-9
    expect spot.heading == expected.heading
  }
}
