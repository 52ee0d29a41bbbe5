// Tells a reading that's probably wrong from a bend that's probably real. It only reads the path,
// so a suspect reading always stays in the calculation.
import ./arc { Arc, Bend, Sharpness }
import ./path { Path, Station }
import ./survey { Survey }

// A bend is sharp if it's more than `limit` degrees in a `standard_length` of hole.
pub data Gauge { limit: Sharpness, standard_length: Int }

pub fn Gauge.measure(self, arc: Arc) -> Sharpness { arc.sharpness(@standard_length) }

// What would happen if one reading were left out, and `bypass` joined its two neighbours directly.
// - `peak` is the sharper of the two arcs that meet at the reading.
// - `remaining` is the sharpest of the bypass and the arcs just above and below that.
// - `is_detour` says that the hole swings out to the reading and back again. Leaving out a reading
//   at a real corner only spreads the same bend over more hole, which can look gentle too.
pub data Trial { bypass: Arc, peak: Sharpness, remaining: Sharpness, is_detour: Bool }

// The hole is on a detour if the bypass bends no more than this share of what the two arcs do.
const detour_share = 2.0 / 3.0

// Readings in whole degrees often hit that share exactly, and rounding mustn't decide those. This
// is in radians, and far less than a survey's last decimal.
const rounding = 1e-12

// It's none for a reading at either end of the well, which has no neighbour on one side.
pub fn try_without(path: Path, at: Size, gauge: Gauge) -> Trial? {
  claim if result is some(trial) {
    (into, out_of) = (path.stations[at].arc, path.stations[at + 1].arc)
    if trial.bypass.bend <= into.bend and trial.bypass.bend <= out_of.bend { trial.is_detour }
  }

  stations = path.stations
  (into, out_of) = ((try stations.get(at)).arc, (try stations.get(at + 1)).arc)
  if into.length() == 0 { return none }

  bypass = Arc(into.from, out_of.to)
  proof least_bend_is_within_share(bypass.bend, into.bend, out_of.bend)
  var remaining = gauge.measure(bypass)
  if at > 0 {
    remaining = max(remaining, gauge.measure(stations[at - 1].arc))
  }

  if stations.get(at + 2) is some(below) { remaining = max(remaining, gauge.measure(below.arc)) }

  Trial {
    bypass,
    peak: max(gauge.measure(into), gauge.measure(out_of)),
    remaining,
    is_detour: bypass.bend <= (into.bend + out_of.bend) * detour_share + rounding,
  }
}

// A spike can stand on a curve that's itself over the limit. It's still erased if no more than a
// third of it is left.
pub fn Trial.erases_kink(self, limit: Sharpness) -> Bool {
  @peak > limit and @is_detour and (@remaining <= limit or @remaining * 3 <= @peak)
}

// `rebound` is a sharp arc that comes back from a suspect reading, and is no fault of its own row.
pub type Verdict = smooth | sharp | suspect | rebound

// Whether leaving this reading out would erase a kink.
fn is_suspect(path: Path, at: Size, gauge: Gauge) -> Bool {
  try_without(path, at, gauge) is some(trial) and trial.erases_kink(gauge.limit)
}

// The README's rule for a suspect reading, written out apart from the code that applies it.
spec fn is_stray(stations: [Station], at: Int, gauge: Gauge) -> Bool {
  has_neighbours =
    0 <= at < stations.size - 1 and stations[at].distance() > 0 and not stations[at].is_tie_in()
  has_neighbours and {
    (into, out_of) = (stations[at].arc, stations[at + 1].arc)
    bypass = Arc(into.from, out_of.to)
    kink = max(gauge.measure(into), gauge.measure(out_of))
    above = if at == 0 { bypass } else { stations[at - 1].arc }
    below = if at + 2 == stations.size { bypass } else { stations[at + 2].arc }
    left = max(gauge.measure(bypass), max(gauge.measure(above), gauge.measure(below)))
    kink > gauge.limit
      and bypass.bend <= (into.bend + out_of.bend) * (2.0 / 3.0) + 1e-12
      and (left <= gauge.limit or left * 3 <= kink)
  }
}

spec fn verdict_on(stations: [Station], at: Int, gauge: Gauge) -> Verdict {
  if is_stray(stations, at, gauge) {
    :suspect
  } else if stations.get(at) is some(station) and gauge.measure(station.arc) <= gauge.limit {
    :smooth
  } else if is_stray(stations, at - 1, gauge) {
    :rebound
  } else {
    :sharp
  }
}

// Whether the only sharp arcs in a well are at this reading, and its neighbours are joined by a
// gentle one that bends no more than either of those.
spec fn is_lone_spike(stations: [Station], at: Int, gauge: Gauge) -> Bool {
  if not (0 < at < stations.size - 1) { return false }
  (into, out_of) = (stations[at].arc, stations[at + 1].arc)
  bypass = Arc(into.from, out_of.to)
  (gauge.measure(into) > gauge.limit or gauge.measure(out_of) > gauge.limit)
    and gauge.measure(bypass) <= gauge.limit
    and bypass.bend <= into.bend
    and bypass.bend <= out_of.bend
    and every other, station in stations {
      at <= other <= at + 1 or gauge.measure(station.arc) <= gauge.limit
    }
}

proof fn least_bend_is_within_share(least: Bend, first: Bend, second: Bend) {
  claim if least <= first and least <= second {
    least <= (first + second) * detour_share + rounding
  }
}

pub fn judge(path: Path, at: Size, gauge: Gauge) -> Verdict {
  require at < path.stations.size

  spec stations = path.stations
  claim result == verdict_on(stations, at, gauge)

  // A bend that's over the limit is never passed as smooth, and one within it is never called
  // sharp.
  claim if gauge.measure(stations[at].arc) > gauge.limit {
    result != :smooth
  } else {
    result == :smooth or result == :suspect
  }

  // A reading is only accused if there's a kink at it, and the hole would be gentler without it.
  claim if result == :suspect {
    at + 1 < stations.size and {
      peak = max(gauge.measure(stations[at].arc), gauge.measure(stations[at + 1].arc))
      bypass = gauge.measure(Arc(stations[at].arc.from, stations[at + 1].arc.to))
      peak > gauge.limit and (bypass <= gauge.limit or bypass * 3 <= peak)
    }
  }

  // A tie-in has no finding. The page's limit is never negative.
  claim if at == 0 and path.tie_in is not none and gauge.limit >= 0 { result == :smooth }

  // A reading that makes the only kink in a well is never missed.
  claim if is_lone_spike(stations, at, gauge) { result == :suspect }

  if is_suspect(path, at, gauge) { return :suspect }
  if gauge.measure(path.stations[at].arc) <= gauge.limit { return :smooth }
  if at > 0 and is_suspect(path, at - 1, gauge) { :rebound } else { :sharp }
}

pub fn judge_all(path: Path, gauge: Gauge) -> List<Verdict> {
  spec stations = path.stations
  claim result.size == stations.size
  claim every at, verdict in result { verdict == verdict_on(stations, at, gauge) }

  // No bend over the limit goes unflagged: its row is sharp or suspect, or the row above is
  // suspect.
  claim every at, station in stations {
    gauge.measure(station.arc) <= gauge.limit
      or result[at] is :sharp | :suspect
      or (at > 0 and result[at - 1] == :suspect)
  }

  // Nobody is sent to check a reading in a well that has no sharp bend.
  claim if stations.all(station => gauge.measure(station.arc) <= gauge.limit) {
    result.all(verdict => verdict == :smooth)
  }

  // A suspect has at most one neighbour that's suspect too, since of three readings in a row, one
  // could be left out with the sharpest arc still there. The page's limit is never negative.
  claim gauge.limit < 0 or every at in 2..result.size {
    result[at - 2] != :suspect or result[at - 1] != :suspect or result[at] != :suspect
  }

  List.filled_by(path.stations.size, at => judge(path, at, gauge))
}

// The two paths may have any corrections.
pub proof fn correction_changes_no_finding(
  survey: Survey,
  one: Path,
  other: Path,
  at: Size,
  gauge: Gauge,
) {
  require one.is_made_of(survey) and other.is_made_of(survey) and one.tie_in == other.tie_in
  require at < survey.readings.size

  claim if judge(one, at, gauge) returns first and judge(other, at, gauge) returns second {
    first == second
  }

  path.correction_changes_no_depth_or_bend(survey, one, other, survey.readings.size)
}

// The indexes of the stations that have one verdict.
pub fn judged(verdicts: [Verdict], wanted: Verdict) -> List<Size> {
  claim every at in result { at < verdicts.size and verdicts[at] == wanted }
  claim every at, verdict in verdicts { verdict != wanted or result.has(at) }
  claim every i in 1..result.size { result[i - 1] < result[i] }

  var found = List<Size>()
  for at, verdict in verdicts {
    if verdict == wanted { found.push(at) }
  }

  found
}

// The index of a station's neighbour, if that's suspect.
pub fn suspect_beside(verdicts: [Verdict], at: Size) -> Size? {
  claim if result is some(other) { (other - at).abs() == 1 and verdicts.get(other) == :suspect }
  claim every other, verdict in verdicts {
    if (other - at).abs() == 1 and verdict == :suspect { result is not none }
  }

  if verdicts.get(at - 1) == :suspect { return at - 1 }
  if verdicts.get(at + 1) == :suspect { at + 1 } else { none }
}

// A second path for comparison, as it would be without the readings on some lines.
pub fn path_without(path: Path, lines: [Int]) -> Path {
  require path.tie_in is none or not lines.has(path.stations[0].reading().line)

  claim result.readings() == path.readings().filter(reading => not lines.has(reading.line))
  claim result.correction == path.correction and result.tie_in == path.tie_in

  left_out = Set.of(lines)
  kept = path.readings().filter(reading => not left_out.has(reading.line))
  prove kept == path.readings().filter(reading => not lines.has(reading.line))
  prove every later in 0..kept.size {
    every earlier in 0..later { kept[earlier].distance < kept[later].distance }
  }

  prove Survey(kept).readings == kept
  Path(Survey(kept), path.correction, path.tie_in)
}
