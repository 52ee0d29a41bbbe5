// A well's path: a chain of arcs from the wellhead, or from a tie-in, through every reading of a
// survey.
import ./arc { Arc, Position, Sharpness }
import ./heading { Vector }
import ./reading { Correction, Distance, Length, Reading, millionth }
import ./survey { Survey }
import ./tie_in { TieIn }

// The well is taken to start straight down. A row at distance 0 overrides that, since the arc to it
// has no length.
const wellhead = Reading { line: 0, distance: 0, tilt: 0, azimuth: 0 }

// A reading in its place underground. `arc` arrives at it from `start`, the station above. A
// tie-in's arc has no length, since the hole above it is unknown.
pub data Station { arc: Arc, start: Position, position: Position }

pub fn Station.reading(self) -> Reading { @arc.to }
pub fn Station.distance(self) -> Distance { @arc.to.distance }

pub fn Station.is_tie_in(self) -> Bool { @arc.from.distance == @distance() and @distance() > 0 }

// The sharpness of the bend above it, as `Arc.sharpness` gives that. A tie-in has none, since 0.00
// would say that the unknown hole above it is straight.
pub fn Station.bend(self, standard_length: Int, scale: F64 = 1.0) -> Sharpness? {
  if @is_tie_in() { none } else { @arc.sharpness(standard_length, scale: scale) }
}

// Whether a change of depth, down or up, could come of drilling that length of hole.
spec fn is_within(change: Length, drilled: Length) -> Bool { -drilled <= change <= drilled }

// Between any two stations, distance increases, and depth changes by no more than it does.
spec fn keeps_depth_rule(stations: [Station]) -> Bool {
  every later in 0..stations.size {
    lower = stations[later]
    is_within(lower.position.depth, lower.distance()) and every earlier in 0..later {
      upper = stations[earlier]
      upper.distance() < lower.distance()
        and is_within(
          lower.position.depth - upper.position.depth,
          lower.distance() - upper.distance(),
        )
    }
  }
}

// Each arc begins at the place where the one above it ends, and from the very reading that that one
// arrives at, so with the same distance, tilt and direction. The first begins at the tie-in,
// or else at the wellhead.
spec fn is_joined(stations: [Station], tie_in: TieIn?) -> Bool {
  every at in 0..stations.size {
    station = stations[at]
    if at == 0 and tie_in is some(tie) {
      identical(station.start, Position {
        north: F64(tie.north),
        east: F64(tie.east),
        depth: tie.depth,
      })
        and station.arc.from == station.reading()
        and station.distance() == tie.distance
    } else if at == 0 {
      identical(station.start, Position { north: 0.0, east: 0.0, depth: 0 })
        and station.arc.from == if station.distance() == 0 { station.reading() } else { wellhead }
    } else {
      identical(station.start, stations[at - 1].position)
        and station.arc.from == stations[at - 1].reading()
    }
  }
}

// Whether a position is the point that's `along` the arc to a station, give or take `slack` in
// depth.
spec fn is_on_arc(position: Position, station: Station, along: Distance, slack: Length) -> Bool {
  move = station.arc.move_after(along)
  identical(position.north, station.start.north + move.north)
    and identical(position.east, station.start.east + move.east)
    and is_within(position.depth - (station.start.depth + move.depth), slack)
}

spec fn Station.ends_its_arc(self) -> Bool {
  @arc.length() >= 0
    and @arc.move_after(@arc.length()) returns _
    and is_on_arc(@position, self, @arc.length(), 0)
}

spec fn Station.descends_as_pasted(self) -> Bool {
  Arc(@arc.from, @arc.to) returns _ and @arc.descends_like(Arc(@arc.from, @arc.to))
}

pub type Path {
  pub readonly stations: List<Station>,
  pub readonly correction: Correction,
  pub readonly tie_in: TieIn?,
}
  claim keeps_depth_rule(@stations) and is_joined(@stations, @tie_in)
  claim @tie_in is none or not @stations.is_empty()

pub fn Path.new(survey: Survey, correction: Correction = 0, tie_in: TieIn? = none) -> Path {
  require tie_in is none or survey.readings.first()?.distance == tie_in?.distance

  // Every reading becomes a station, unchanged and in its own place, however suspect it is. Each
  // station is where its arc ends, and that arc bends and descends as its two readings say. That
  // it's turned by the correction is only tested.
  claim result.is_made_of(survey)
  claim result.correction == correction and result.tie_in == tie_in

  // A tied path starts at the tie-in's depth, and has no station above it.
  claim if tie_in is some(tie) {
    result.stations[0].position.depth == tie.depth
      and result.stations.all(station => station.distance() >= tie.distance)
  }

  var stations = List<Station>()
  for reading in survey.readings {
    stations.push(
      if stations.last() is some(above) {
        station_below(above.reading(), above.position, reading, correction)
      } else if tie_in is some(tie) {
        station_below(reading, tie.position(), reading, correction)
      } else {
        station_below(
          if reading.distance == 0 { reading } else { wellhead },
          Position {},
          reading,
          correction,
        )
      }
    )
  }

  Path { stations, correction, tie_in }
}

fn station_below(
  above: Reading,
  start: Position,
  reading: Reading,
  correction: Correction,
) -> Station {
  claim result.arc.from == above and result.arc.to == reading and identical(result.start, start)
  claim result.ends_its_arc() and result.descends_as_pasted()
  claim is_within(result.position.depth - start.depth, reading.distance - above.distance)

  arc = Arc(above, reading).corrected(correction)
  Station { arc, start, position: start.plus(arc.move_after(arc.length())) }
}

// Whether a path has a survey's readings, bends and depths, whichever way its arcs face.
pub spec fn Path.is_made_of(self, survey: Survey) -> Bool {
  @stations.size == survey.readings.size and every at, station in @stations {
    station.reading() == survey.readings[at]
      and station.descends_as_pasted()
      and station.ends_its_arc()
  }
}

// Whether two stations have the same readings, bend and depth.
pub spec fn Station.is_like(self, other: Station) -> Bool {
  @arc.descends_like(other.arc)
    and @start.depth == other.start.depth
    and @position.depth == other.position.depth
}

// The two paths may have any corrections. It's proved for their first `count` stations.
pub proof fn correction_changes_no_depth_or_bend(
  survey: Survey,
  one: Path,
  other: Path,
  count: Size,
) {
  require one.is_made_of(survey) and other.is_made_of(survey) and one.tie_in == other.tie_in
  require count <= survey.readings.size

  claim every at in 0..count { one.stations[at].is_like(other.stations[at]) }

  if count > 0 {
    correction_changes_no_depth_or_bend(survey, one, other, count - 1)
    (first, second) = (one.stations[count - 1], other.stations[count - 1])
    arc.like_arcs_reach_one_depth(first.arc, second.arc, first.arc.length())
  }
}

pub proof fn correction_changes_no_inflows_depth(
  survey: Survey,
  one: Path,
  other: Path,
  distance: Distance,
) {
  require one.is_made_of(survey) and other.is_made_of(survey) and one.tie_in == other.tie_in

  claim if one.locate(distance) returns first and other.locate(distance) returns second {
    first?.position.depth == second?.position.depth
  }

  correction_changes_no_depth_or_bend(survey, one, other, survey.readings.size)
  if one.locate(distance) returns some(first) and other.locate(distance) returns some(second) {
    prove first.station == second.station
    (above, below) = (one.stations[first.station], other.stations[first.station])
    arc.like_arcs_reach_one_depth(above.arc, below.arc, distance - above.arc.from.distance)
  }
}

pub fn Path.readings(self) -> List<Reading> { @stations.map(station => station.reading()) }

// Any point of the hole. `station` is the index of the station that's there, or else the next
// below.
pub data Spot { distance: Distance, position: Position, heading: Vector, station: Size }

pub fn Path.is_above_tie_in(self, distance: Distance) -> Bool {
  @tie_in is some(tie) and distance < tie.distance
}

// Finds the point that's so far along the hole. Nothing is guessed beyond the last reading, or
// above a tie-in.
pub fn Path.locate(self, distance: Distance) -> Spot? {
  claim (result is none)
    == (@stations.all(station => station.distance() < distance)
      or (@tie_in is some(tie) and distance < tie.distance))
  claim if result is some(spot) {
    spot.distance == distance
      and spot.station < @stations.size
      and is_within(spot.position.depth, distance)
  }

  // It's on the arc that spans that distance, at the right share of the way along it.
  claim if result is some(spot) {
    below = @stations[spot.station]
    along = distance - below.arc.from.distance
    0 <= along <= below.arc.length()
      and (along > 0 or spot.station == 0)
      and is_on_arc(spot.position, below, along, millionth)
      and identical(spot.heading, below.arc.heading_after(along))
  }

  // Its depth is the arc's own, unless that's too far from the depth of the station below.
  claim if result is some(spot) {
    below = @stations[spot.station]
    depth = below.start.depth + below.arc.move_after(distance - below.arc.from.distance).depth
    left = below.distance() - distance
    spot.position.depth == max(below.position.depth - left, min(depth, below.position.depth + left))
  }

  // The rule about depth holds between this point and every station too.
  claim if result is some(spot) {
    every station in @stations {
      is_within(spot.position.depth - station.position.depth, (distance - station.distance()).abs())
    }
  }

  if @is_above_tie_in(distance) { return none }
  index = try @stations.find_where(station => station.distance() >= distance)
  station = @stations[index]
  along = distance - station.arc.from.distance
  position = station.position_after(along)
  Spot { distance, position, heading: station.arc.heading_after(along), station: index }
}

// Whether this is what `locate` finds, give or take a millionth in depth.
spec fn Path.is_found_at(self, distance: Distance, found: Position?) -> Bool {
  match found {
    none => @locate(distance) is none
    some(position) => @locate(distance) is some(spot)
      and identical(position, Position { ..spot.position, depth: position.depth })
      and is_within(position.depth - spot.position.depth, millionth)
      and @allows(distance, position.depth)
  }
}

// Whether a point keeps the rule about depth with the wellhead and with every station.
spec fn Path.allows(self, distance: Distance, depth: Length) -> Bool {
  is_within(depth, distance) and every station in @stations {
    is_within(depth - station.position.depth, (distance - station.distance()).abs())
  }
}

spec fn are_close_enough(found: [Position?], distances: [Distance]) -> Bool {
  every later in 0..found.size {
    every earlier in 0..later {
      if found[earlier] is some(upper) and found[later] is some(lower) {
        is_within(lower.depth - upper.depth, distances[later] - distances[earlier])
      }
    }
  }
}

// Finds several points, whose depths keep the rule with each other too.
pub fn Path.locate_each(self, distances: [Distance]) -> List<Position?> {
  claim result.size == distances.size
  claim every at, found in result { @is_found_at(distances[at], found) }

  spec go_down = every later in 0..distances.size {
    every earlier in 0..later { distances[earlier] <= distances[later] }
  }

  claim not go_down or are_close_enough(result, distances)

  var positions = List<Position?>(), above: Distance = 0, depth: Length = 0
  for done, distance in distances {
    invariant positions.size == done and @allows(above, depth)
    invariant not go_down or done == 0 or above <= distances[done - 1]
    invariant done > 0 or above == 0
    invariant not go_down or every at, found in positions {
      if found is some(upper) { is_within(depth - upper.depth, above - distances[at]) }
    }

    if @locate(distance) is some(spot) {
      depth = settled(spot.position.depth, depth, (distance - above).abs())
      above = distance
      positions.push(Position { ..spot.position, depth })
    } else {
      positions.push(none)
    }
  }

  positions
}

// The point that's `along` the arc to this station.
fn Station.position_after(self, along: Distance) -> Position {
  require along <= @arc.length()

  position = @start.plus(@arc.move_after(along))
  Position { ..position, depth: settled(position.depth, @position.depth, @arc.length() - along) }
}

// A point and another that's `left` away along the hole are rounded separately, which could put
// their depths a millionth too far apart. Any more would be a wrong depth, which mustn't be hidden.
fn settled(depth: Length, other_depth: Length, left: Length) -> Length {
  require left >= 0
  claim is_within(result - other_depth, left) and is_within(result - depth, millionth)
  claim if is_within(depth - other_depth, left) { result == depth }
  claim result == max(other_depth - left, min(depth, other_depth + left))

  if (depth - other_depth).abs() > left + millionth { panic("a chord is no longer than its arc") }
  depth.clamp(other_depth - left, other_depth + left)
}

// Where the last reading is, or the wellhead if there are none.
pub fn Path.end(self) -> Position { @stations.last()?.position else Position {} }

pub fn Path.length(self) -> Distance { @stations.last()?.distance() else 0 }
