// Converts lengths to the other unit, and rounds them for a file without breaking the rules about
// distance and depth.
import ./reading { Length, hundredth, is_in_hundredths }
import ./unit { Unit }

// A converted length that hasn't been rounded. A foot is 381/1250 of a metre, so whichever way it
// went, it's a whole number of parts, where a millionth of the new unit has 381 × 1250 of them.
pub type Exact = Int

const parts = 381 * 1250

pub fn convert(length: Length, from: Unit) -> Exact {
  match from {
    :metres => length.units * 1250 * 1250
    :feet => length.units * 381 * 381
  }
}

// For a length that's in the new unit already.
fn exactly(length: Length) -> Exact { length.units * parts }

const millionth: Length = 0.000001

// Rounds down to a millionth.
fn floor(value: Exact) -> Length { Length.units(value.floor_div(parts)) }

// A tie always goes up.
pub fn nearest(value: Exact, step: Length = hundredth) -> Length {
  step * (2 * value + exactly(step)).floor_div(2 * exactly(step))
}

// Rounds a survey's distances so that they still increase, and the file can be opened again.
pub fn round_apart(distances: [Exact]) -> List<Length> {
  var written = List<Length>()
  for at, distance in distances {
    own = round_between(distances.get(at - 1), distance, distances.get(at + 1))

    // Rows that are a millionth of a foot apart can share a millionth of a metre. Thousands of them
    // together would be pushed too far from where they are, and that matters more than reopening.
    furthest = floor(distance) + 0.005
    written.push(
      if written.last() is some(above) { max(own, min(above + millionth, furthest)) } else { own }
    )
  }

  written
}

// With the fewest decimals, from two to six, that tell it from its neighbours.
fn round_between(above: Exact?, distance: Exact, below: Exact?) -> Length {
  for step in [hundredth, 0.001, 0.0001, 0.00001] {
    rounded = nearest(distance, step: step)
    if above.map(it => nearest(it, step: step)) != rounded
        and below.map(it => nearest(it, step: step)) != rounded {
      return rounded
    }
  }

  nearest(distance, step: millionth)
}

// A point of the hole. `level` is its depth or its elevation, and `written` is its distance as the
// file gives it.
pub data Point { distance: Exact, written: Length, level: Exact }

// Rounds the levels of points that go down the hole, so that none changes by more than the written
// distances do. `wellhead` is the level at distance 0.
pub fn round_levels(wellhead: Exact, points: [Point]) -> List<Length> {
  room = room_for_each(points)
  var levels = List<Length>(), level = nearest(wellhead), above: Length = 0
  for at, point in points {
    reach = Span { low: level, high: level }.widened(point.written - above)
    allowed = room[at].within(reach).in_hundredths()
    (level, above) = (nearest(point.level).clamp(allowed.low, allowed.high), point.written)
    levels.push(level)
  }

  levels
}

// The levels that each point may be given, and still leave every point below it one that's close
// enough. Without looking ahead, the nearest hundredth at the top of a vertical stretch could force
// one further down to be out by 0.015.
fn room_for_each(points: [Point]) -> List<Span> {
  var room = List.filled(points.size, Span { low: 0, high: 0 })
  for at, point in reverse points {
    var span = close_to(point.level)
    if points.get(at + 1) is some(below) {
      span = span.within(room[at + 1].widened(below.written - point.written))
    }

    room[at] = if is_in_hundredths(point.written) { span.in_hundredths() } else { span }
  }

  room
}

// It includes both of its ends.
data Span { low: Length, high: Length }

// Every length that's less than a hundredth from a value.
fn close_to(value: Exact) -> Span {
  Span { low: floor(value) - hundredth + millionth, high: floor(value - 1) + hundredth }
}

fn Span.widened(self, by: Length) -> Span { Span { low: @low - by, high: @high + by } }

fn Span.within(self, other: Span) -> Span {
  Span { low: max(@low, other.low), high: min(@high, other.high) }
}

// From its first hundredth to its last, or all of it if it has none.
fn Span.in_hundredths(self) -> Span {
  low = hundredth * @low.units.ceil_div(hundredth.units)
  high = hundredth * @high.units.floor_div(hundredth.units)
  if low <= high { Span { low, high } } else { self }
}
