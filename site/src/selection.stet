// Which station is being explained.
import ./kinks
import ./path { Path, Station }
import ./reading { Distance }
import ./well

// A station is known by its distance, which stays the same when lines are added above it.
var chosen: Distance? = none

// The index of the selected station. Until one is chosen, or if that has gone, it's the first
// suspect, or else the bottom of the well.
pub live index: Size? =
  well.course.stations.find_where(it => it.distance() == @chosen) else usual_index()

pub live station: Station? = well.course.stations[try @index]

// The path as it would be without the selected reading, if that's suspect.
pub live comparison: Path? = if @index is some(at) and well.verdicts[at] == :suspect {
  kinks.path_without(well.course, [well.course.stations[at].reading().line])
} else {
  none
}

fn usual_index() -> Size? {
  well.suspects.first() else Size.of(well.course.stations.size - 1)
}

pub fn choose(at: Int) {
  if well.course.stations.get(at) is some(found) { @chosen = found.distance() }
}

// Moves down the well, or up it if `by` is negative. It stops at either end.
pub fn step(by: Int) {
  if @index is some(at) { choose(at + by) }
}
