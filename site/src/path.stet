// A well's path: a chain of arcs from the wellhead through every reading of a survey.
import ./arc { Arc, Position }
import ./reading { Distance, Length, Reading }
import ./survey { Survey }

// The well is taken to start straight down. A row at distance 0 overrides that, since the arc to it
// has no length.
const wellhead = Reading { line: 0, distance: 0, tilt: 0, azimuth: 0 }

// A reading in its place underground. `arc` arrives at it from `start`, the station above.
pub data Station { arc: Arc, start: Position, position: Position }

pub fn Station.reading(self) -> Reading { @arc.to }
pub fn Station.distance(self) -> Distance { @arc.to.distance }

// Whether a change of depth, down or up, could come of drilling that length of hole.
spec fn is_within(change: Length, drilled: Length) -> Bool { -drilled <= change <= drilled }

pub type Path { pub readonly stations: List<Station> }
  claim every station in @stations { is_within(station.position.depth, station.distance()) }

  // Between any two stations, distance increases, and depth changes by no more than it does.
  claim every later in 0..@stations.size {
    every earlier in 0..later {
      (upper, lower) = (@stations[earlier], @stations[later])
      upper.distance() < lower.distance()
        and is_within(
          lower.position.depth - upper.position.depth,
          lower.distance() - upper.distance(),
        )
    }
  }

pub fn Path.new(survey: Survey) -> Path {
  // Every reading becomes a station, unchanged and in its own place, however suspect it is.
  claim result.readings() == survey.readings

  var stations = List<Station>()
  for reading in survey.readings {
    stations.push(match stations.last() {
      some(above) => station_below(above.reading(), above.position, reading)
      none =>
        station_below(if reading.distance == 0 { reading } else { wellhead }, Position {}, reading)
    })
  }

  Path { stations }
}

fn station_below(above: Reading, start: Position, reading: Reading) -> Station {
  arc = Arc(above, reading)
  Station { arc, start, position: start.plus(arc.move_after(arc.length())) }
}

pub fn Path.readings(self) -> List<Reading> { @stations.map(station => station.reading()) }
