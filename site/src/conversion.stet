// Converts lengths to the other unit, and rounds them for a file without breaking the rules about
// distance and depth.
import ./reading { Length, half_hundredth, hundredth, is_in_hundredths, millionth }
import ./unit { Unit }

// A converted length that hasn't been rounded. A foot is 381/1250 of a metre, so whichever way it
// went, it's a whole number of parts, where a millionth of the new unit has 381 × 1250 of them.
pub type Exact = Int

const parts = 381 * 1250

pub fn convert(length: Length, from: Unit) -> Exact {
  // A foot is exactly 0.3048 m.
  claim if from == :feet {
    result * 10_000 == length.units * parts * 3048
  } else {
    result * 3048 == length.units * parts * 10_000
  }

  match from {
    :metres => length.units * 1250 * 1250
    :feet => length.units * 381 * 381
  }
}

// For a length that's in the new unit already.
fn exactly(length: Length) -> Exact { length.units * parts }

// Rounds down to a millionth.
fn floor(value: Exact) -> Length { Length.units(value.floor_div(parts)) }

// A tie always goes up.
pub fn nearest(value: Exact, step: Length = hundredth) -> Length {
  step * (2 * value + exactly(step)).floor_div(2 * exactly(step))
}

// Whether a length is within half a hundredth of a value, and not on the wrong side of a tie.
fn is_near(length: Length, value: Exact) -> Bool {
  -exactly(half_hundredth) < exactly(length) - value <= exactly(half_hundredth)
}

// An inflow's distance is rounded in this way, and so is a wellhead's elevation.
pub proof fn nearest_is_a_hundredth_and_keeps_order(value: Exact, greater: Exact) {
  claim is_in_hundredths(nearest(value)) and is_near(nearest(value), value)
  claim if value <= greater { nearest(value) <= nearest(greater) }
}

// A row that would share its hundredth gets three decimals or more, so rounding moves it this far
// at most.
const half_thousandth: Length = 0.0005

// From there, each row of a dense run is pushed a millionth on, as far as half a hundredth. That
// leaves room for 4,500, and this is a round number within it.
const longest_dense_run = 4000

// Whether no longer run of rows is so dense that there isn't a millionth for each.
spec fn has_room(distances: [Exact]) -> Bool {
  every later in 0..distances.size {
    every earlier in 0..later {
      later - earlier < longest_dense_run
        or distances[later] - distances[earlier] >= (later - earlier) * parts
    }
  }
}

// Rounds a survey's distances so that they still increase, and the file can be opened again.
pub fn round_apart(distances: [Exact]) -> List<Length> {
  spec go_down = every later in 0..distances.size {
    every earlier in 0..later { distances[earlier] < distances[later] }
  }

  claim result.size == distances.size
  claim every at, distance in distances { is_near(result[at], distance) }
  claim if go_down {
    every at in 1..result.size { result[at - 1] <= result[at] }
  }

  claim if go_down and has_room(distances) {
    every at in 1..result.size { result[at - 1] < result[at] }
  }

  // A distance that has a hundredth to itself is written as that.
  claim every at, distance in distances {
    is_alone = (at == 0 or nearest(distances[at - 1]) < nearest(distance))
      and (at + 1 == distances.size or nearest(distance) < nearest(distances[at + 1]))
    if is_alone { result[at] == nearest(distance) }
  }

  var written = List<Length>()
  for at, distance in distances {
    invariant written.size == at
    invariant every done in 0..at { is_near(written[done], distances[done]) }

    // The last row is short of this one, or has been pushed on from a row of its own run.
    invariant if go_down and 0 < at < distances.size {
      written[at - 1].units * parts < distances[at] or any first in 0..at {
        written[at - 1].units * parts
          <= distances[first] + (half_thousandth.units + at - 1 - first) * parts
      }
    }

    own = round_between(distances.get(at - 1), distance, distances.get(at + 1))

    // Rows that are a millionth of a foot apart can share a millionth of a metre. Thousands of them
    // together would be pushed too far from where they are, and that matters more than reopening.
    furthest = floor(distance) + half_hundredth
    written.push(
      if written.last() is some(above) { max(own, min(above + millionth, furthest)) } else { own }
    )
  }

  written
}

// With the fewest decimals, from two to six, that tell it from its neighbours.
fn round_between(above: Exact?, distance: Exact, below: Exact?) -> Length {
  claim if shares(distance, above, hundredth) or shares(distance, below, hundredth) {
    (result.units * parts - distance).abs() <= half_thousandth.units * parts
  } else {
    result == nearest(distance)
  }

  for step in [hundredth, 0.001, 0.0001, 0.00001] {
    if not shares(distance, above, step) and not shares(distance, below, step) {
      return nearest(distance, step: step)
    }
  }

  nearest(distance, step: millionth)
}

fn shares(distance: Exact, neighbour: Exact?, step: Length) -> Bool {
  neighbour is some(other) and nearest(other, step: step) == nearest(distance, step: step)
}

// A point of the hole. `level` is its depth or its elevation, and `written` is its distance as the
// file gives it.
pub data Waypoint { distance: Exact, written: Length, level: Exact }

// Whether it's the next point down the hole, and keeps the rule about depth before it's rounded.
fn Waypoint.follows(self, above: Waypoint) -> Bool {
  is_near(@written, @distance)
    and @written >= above.written
    and (@level - above.level).abs() <= @distance - above.distance
}

// Rounds the levels of points that go down the hole, so that none changes by more than the written
// distances do. `wellhead` is the level at distance 0.
pub fn round_levels(wellhead: Exact, points: [Waypoint]) -> List<Length> {
  require points.is_empty()
    or points[0].follows(Waypoint { distance: 0, written: 0, level: wellhead })
  require every at in 1..points.size { points[at].follows(points[at - 1]) }

  claim result.size == points.size
  claim every at, point in points { (exactly(result[at]) - point.level).abs() < exactly(0.01) }

  // The rule holds from the wellhead, and between any two points.
  claim every later, lower in points {
    (result[later] - nearest(wellhead)).abs() <= lower.written and every earlier in 0..later {
      (result[later] - result[earlier]).abs() <= lower.written - points[earlier].written
    }
  }

  claim if points.all(point => is_in_hundredths(point.written)) {
    result.all(level => is_in_hundredths(level))
  }

  room = room_for_each(points)
  var levels = List<Length>(), level = nearest(wellhead), above: Length = 0
  for at, point in points {
    invariant levels.size == at
    invariant if at == 0 {
      level == nearest(wellhead) and above == 0
    } else {
      level == levels[at - 1]
        and above == points[at - 1].written
        and room[at - 1].low <= level <= room[at - 1].high
    }

    invariant (level - nearest(wellhead)).abs() <= above
    invariant every done in 0..at { (level - levels[done]).abs() <= above - points[done].written }
    invariant if points.all(it => is_in_hundredths(it.written)) {
      is_in_hundredths(level) and is_in_hundredths(above)
    }

    reach = Span { low: level, high: level }.widened(point.written - above)
    allowed = room[at].within(reach).in_hundredths()
    (level, above) = (nearest(point.level).clamp(allowed.low, allowed.high), point.written)
    levels.push(level)
  }

  levels
}

// The levels that each point may be given, and still leave every point below it one that's close
// enough. Without looking ahead, the nearest hundredth at the top of a vertical stretch could force
// one further down to be out by 0.015.
fn room_for_each(points: [Waypoint]) -> List<Span> {
  proved require every at in 1..points.size { points[at].follows(points[at - 1]) }
  proved require points.all(point => is_near(point.written, point.distance))
  claim result.size == points.size
  claim are_linked(result, points, 0)

  var room = List.filled(points.size, Span { low: 0, high: 0 })
  for at, point in reverse points {
    invariant room.size == points.size and are_linked(room, points, at)

    room[at] = point.room(
      if points.get(at + 1) is some(below) {
        room[at + 1].widened(below.written - point.written)
      } else {
        close_to(point.level)
      }
    )
  }

  room
}

// `onward` has the levels from which the rest of the hole can be rounded.
fn Waypoint.room(self, onward: Span) -> Span {
  claim if is_near(@written, @distance) and onward.low <= onward.high and onward.is_wide_at(self) {
    stays_rounded =
      is_in_hundredths(@written) and (onward.is_rounded() or onward == close_to(@level))
    result.suits(self)
      and onward.low <= result.low
      and result.high <= onward.high
      and (result.is_rounded() or not stays_rounded)
  }

  room = close_to(@level).within(onward)
  if is_in_hundredths(@written) { room.in_hundredths() } else { room }
}

spec fn are_linked(room: [Span], points: [Waypoint], first: Int) -> Bool {
  is_rounded = points.all(point => is_in_hundredths(point.written))
  every at in first..points.size {
    room[at].suits(points[at])
      and (room[at].is_rounded() or not is_rounded)
      and (at + 1 == points.size or {
        drilled = points[at + 1].written - points[at].written
        room[at].low >= room[at + 1].low - drilled and room[at].high <= room[at + 1].high + drilled
      })
  }
}

spec fn Span.is_rounded(self) -> Bool { is_in_hundredths(@low) and is_in_hundredths(@high) }

spec fn Span.suits(self, point: Waypoint) -> Bool {
  point.level < (@low.units + hundredth.units) * parts
    and @low <= @high
    and (@high.units - hundredth.units) * parts < point.level
    and @is_wide_at(point)
}

// Distance less level never falls on the way down, and nor does their sum. So these two bounds
// carry up the hole, and they're why no point is left without room.
spec fn Span.is_wide_at(self, point: Waypoint) -> Bool {
  (point.written - @low).units >= hundredth.units * hundredths_in(point.distance - point.level)
    and (point.written + @high).units
      >= hundredth.units * hundredths_in(point.distance + point.level)
}

// How many hundredths a value is, to the nearest.
spec fn hundredths_in(value: Exact) -> Int {
  (value + half_hundredth.units * parts).floor_div(hundredth.units * parts)
}

// It includes both of its ends.
data Span { low: Length, high: Length }

// Every length that's less than a hundredth from a value.
fn close_to(value: Exact) -> Span {
  Span { low: floor(value) - hundredth + millionth, high: floor(value - 1) + hundredth }
}

fn Span.widened(self, by: Length) -> Span { Span { low: @low - by, high: @high + by } }

fn Span.within(self, other: Span) -> Span {
  Span { low: max(@low, other.low), high: min(@high, other.high) }
}

// From its first hundredth to its last, or all of it if it has none.
fn Span.in_hundredths(self) -> Span {
  low = hundredth * @low.units.ceil_div(hundredth.units)
  high = hundredth * @high.units.floor_div(hundredth.units)
  if low <= high { Span { low, high } } else { self }
}
