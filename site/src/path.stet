// A well's path: a chain of arcs from the wellhead through every reading of a survey.
import ./arc { Arc, Position }
import ./heading { Vector }
import ./reading { Distance, Length, Reading }
import ./survey { Survey }

// The well is taken to start straight down. A row at distance 0 overrides that, since the arc to it
// has no length.
const wellhead = Reading { line: 0, distance: 0, tilt: 0, azimuth: 0 }

// A reading in its place underground. `arc` arrives at it from `start`, the station above.
pub data Station { arc: Arc, start: Position, position: Position }

pub fn Station.reading(self) -> Reading { @arc.to }
pub fn Station.distance(self) -> Distance { @arc.to.distance }

// Whether a change of depth, down or up, could come of drilling that length of hole.
spec fn is_within(change: Length, drilled: Length) -> Bool { -drilled <= change <= drilled }

// Between any two stations, distance increases, and depth changes by no more than it does.
spec fn keeps_depth_rule(stations: [Station]) -> Bool {
  every later in 0..stations.size {
    lower = stations[later]
    is_within(lower.position.depth, lower.distance()) and every earlier in 0..later {
      upper = stations[earlier]
      upper.distance() < lower.distance()
        and is_within(
          lower.position.depth - upper.position.depth,
          lower.distance() - upper.distance(),
        )
    }
  }
}

// Each arc begins at the depth and the distance where the one above it ends.
spec fn is_joined(stations: [Station]) -> Bool {
  every at in 0..stations.size {
    start = (stations[at].start.depth, stations[at].arc.from.distance)
    if at == 0 {
      start.0 == 0 and start.1 == 0
    } else {
      start.0 == stations[at - 1].position.depth and start.1 == stations[at - 1].distance()
    }
  }
}

pub type Path { pub readonly stations: List<Station> }
  claim keeps_depth_rule(@stations) and is_joined(@stations)

pub fn Path.new(survey: Survey) -> Path {
  // Every reading becomes a station, unchanged and in its own place, however suspect it is.
  claim result.stations.size == survey.readings.size
  claim every at in 0..survey.readings.size { result.stations[at].reading() == survey.readings[at] }

  var stations = List<Station>()
  for reading in survey.readings {
    stations.push(match stations.last() {
      some(above) => station_below(above.reading(), above.position, reading)
      none =>
        station_below(if reading.distance == 0 { reading } else { wellhead }, Position {}, reading)
    })
  }

  Path { stations }
}

fn station_below(above: Reading, start: Position, reading: Reading) -> Station {
  claim result.arc.from == above and result.arc.to == reading and result.start.depth == start.depth
  claim is_within(result.position.depth - start.depth, reading.distance - above.distance)

  arc = Arc(above, reading)
  Station { arc, start, position: start.plus(arc.move_after(arc.length())) }
}

pub fn Path.readings(self) -> List<Reading> { @stations.map(station => station.reading()) }

// Any point of the hole. `station` is the index of the station that's there, or else the next
// below.
pub data Spot { distance: Distance, position: Position, heading: Vector, station: Size }

// Finds the point that's so far along the hole. Nothing is guessed beyond the last reading.
pub fn Path.locate(self, distance: Distance) -> Spot? {
  claim (result is none) == @stations.all(station => station.distance() < distance)
  claim if result is some(spot) {
    spot.distance == distance
      and spot.station < @stations.size
      and is_within(spot.position.depth, distance)
  }

  // The rule about depth holds between this point and every station too.
  claim if result is some(spot) {
    every station in @stations {
      is_within(spot.position.depth - station.position.depth, (distance - station.distance()).abs())
    }
  }

  index = try @stations.find_where(station => station.distance() >= distance)
  station = @stations[index]
  along = distance - station.arc.from.distance
  position = station.position_after(along)
  Spot { distance, position, heading: station.arc.heading_after(along), station: index }
}

// The point that's `along` the arc to this station.
pub fn Station.position_after(self, along: Distance) -> Position {
  require along <= @arc.length()

  // The point and the station are rounded separately, which could put them a millionth too far
  // apart.
  left = @arc.length() - along
  position = @start.plus(@arc.move_after(along))
  Position {
    ..position,
    depth: position.depth.clamp(@position.depth - left, @position.depth + left),
  }
}

// Where the last reading is, or the wellhead if there are none.
pub fn Path.end(self) -> Position { @stations.last()?.position else Position {} }

pub fn Path.length(self) -> Distance { @stations.last()?.distance() else 0 }
