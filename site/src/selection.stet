// Which station or inflow is being explained.
import ./arc { Position }
import ./project { Inflow }
import ./kinks
import ./path { Path, Spot, Station }
import ./reading { Distance }
import ./well

// Each is known by its distance, which stays the same when lines are added above it.
type Choice = nothing | station(Distance) | inflow(Distance)

var chosen = Choice.nothing

// An inflow is only selected while the path reaches it.
pub live inflow: Inflow? = well.inflows.first_where(
  it => @chosen == :inflow(it.distance) and well.course.locate(it.distance) is not none
)

// The index of the selected station, which is none while an inflow is selected.
pub live index: Size? = if @inflow is none { chosen_index() else usual_index() } else { none }
pub live station: Station? = well.course.stations[try @index]

// Where the selected station or inflow is.
pub live spot: Spot? = well.course.locate(
  try (if @inflow is some(it) { some(it.distance) } else { @station?.distance() })
)

// The path as it would be without the selected reading, if that's suspect.
pub live comparison: Path? = if @index is some(at) and well.verdicts[at] == :suspect {
  kinks.path_without(well.course, [well.course.stations[at].reading().line])
} else {
  none
}

fn chosen_index() -> Size? {
  well.course.stations.find_where(it => @chosen == :station(it.distance()))
}

// Until something is chosen, or if that has gone, it's the first suspect or else the last station.
fn usual_index() -> Size? {
  well.suspects.first() else Size.of(well.course.stations.size - 1)
}

pub fn choose(at: Int) {
  if well.course.stations.get(at) is some(found) { @chosen = :station(found.distance()) }
}

pub fn clear() { @chosen = :nothing }

pub fn choose_inflow(which: Inflow) { @chosen = :inflow(which.distance) }

// Moves to the next station down the well, or up it if `by` is -1. It stops at either end.
pub fn step(by: Int) {
  if @index is some(at) {
    choose(at + by)
  } else if @spot is some(found) {
    choose(if by > 0 { found.station } else { found.station - 1 })
  }
}
