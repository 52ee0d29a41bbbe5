// Tells a reading that's probably wrong from a bend that's probably real. It only reads the path,
// so a suspect reading always stays in the calculation.
import ./arc { Arc, Sharpness }
import ./path { Path, Station }
import ./survey { Survey }

// A bend is sharp if it's more than `limit` degrees in a `standard_length` of hole.
pub data Gauge { limit: Sharpness, standard_length: Int }

pub fn Gauge.measure(self, arc: Arc) -> Sharpness { arc.sharpness(@standard_length) }

// What would happen if one reading were left out, and `bypass` joined its two neighbours directly.
// - `peak` is the sharper of the two arcs that meet at the reading.
// - `remaining` is the sharpest of the bypass and the arcs just above and below that.
// - `is_detour` says that the hole swings out to the reading and back again. Leaving out a reading
//   at a real corner only spreads the same bend over more hole, which can look gentle too.
pub data Trial { bypass: Arc, peak: Sharpness, remaining: Sharpness, is_detour: Bool }

// The hole is on a detour if the bypass bends no more than this share of what the two arcs do.
const detour_share = 2.0 / 3.0

// Readings in whole degrees often hit that share exactly, and rounding mustn't decide those. This
// is in radians, and far less than a survey's last decimal.
const rounding = 1e-12

// It's none for a reading at either end of the well, which has no neighbour on one side.
pub fn try_without(path: Path, at: Size, gauge: Gauge) -> Trial? {
  stations = path.stations
  (into, out_of) = ((try stations.get(at)).arc, (try stations.get(at + 1)).arc)
  if into.length() == 0 { return none }

  bypass = Arc(into.from, out_of.to)
  var remaining = gauge.measure(bypass)
  if at > 0 {
    remaining = max(remaining, gauge.measure(stations[at - 1].arc))
  }

  if stations.get(at + 2) is some(below) { remaining = max(remaining, gauge.measure(below.arc)) }

  Trial {
    bypass,
    peak: max(gauge.measure(into), gauge.measure(out_of)),
    remaining,
    is_detour: bypass.bend <= (into.bend + out_of.bend) * detour_share + rounding,
  }
}

// A spike can stand on a curve that's itself over the limit. It's still erased if no more than a
// third of it is left.
pub fn Trial.erases_kink(self, limit: Sharpness) -> Bool {
  @peak > limit and @is_detour and (@remaining <= limit or @remaining * 3 <= @peak)
}

// `rebound` is a sharp arc that comes back from a suspect reading, and is no fault of its own row.
pub type Verdict = smooth | sharp | suspect | rebound

// Whether leaving this reading out would erase a kink.
fn is_suspect(path: Path, at: Size, gauge: Gauge) -> Bool {
  try_without(path, at, gauge) is some(trial) and trial.erases_kink(gauge.limit)
}

pub fn judge(path: Path, at: Size, gauge: Gauge) -> Verdict {
  require at < path.stations.size

  spec stations = path.stations

  // A bend that's over the limit is never passed as smooth, and one within it is never called
  // sharp.
  claim if gauge.measure(stations[at].arc) > gauge.limit {
    result != :smooth
  } else {
    result == :smooth or result == :suspect
  }

  // A reading is only accused if there's a kink at it, and the hole would be gentler without it.
  claim if result == :suspect {
    at + 1 < stations.size and {
      peak = max(gauge.measure(stations[at].arc), gauge.measure(stations[at + 1].arc))
      bypass = gauge.measure(Arc(stations[at].arc.from, stations[at + 1].arc.to))
      peak > gauge.limit and (bypass <= gauge.limit or bypass * 3 <= peak)
    }
  }

  if is_suspect(path, at, gauge) { return :suspect }
  if gauge.measure(path.stations[at].arc) <= gauge.limit { return :smooth }
  if at > 0 and is_suspect(path, at - 1, gauge) { :rebound } else { :sharp }
}

pub fn judge_all(path: Path, gauge: Gauge) -> List<Verdict> {
  List.filled_by(path.stations.size, at => judge(path, at, gauge))
}

// A second path for comparison, as it would be without the readings on some lines.
pub fn path_without(path: Path, lines: [Int]) -> Path {
  left_out = Set.of(lines)
  Path(Survey(path.readings().filter(reading => not left_out.has(reading.line))))
}
