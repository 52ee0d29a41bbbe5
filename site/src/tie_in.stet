// Where an earlier survey puts the first row, and whether that can be so.
import ./arc { Position }
import ./reading { Distance, Length }

pub type TieIn {
  pub readonly distance: Distance,
  pub readonly depth: Length,
  pub readonly north: Length,
  pub readonly east: Length,
}
  claim @distance > 0 and -@distance <= @depth <= @distance

pub type Refusal = at_wellhead | not_first_row(first: Distance?) | too_deep | too_far

// Reports are rounded, so the straight line from the wellhead may be this much longer than the
// hole.
const slack: Length = 1

// `first` is the distance of the survey's first row, if it has one.
pub fn TieIn.new(
  distance: Length,
  depth: Length,
  north: Length,
  east: Length,
  first: Distance?,
) -> TieIn {
  spec reach = distance.units + 1_000_000
  claim succeeds
    == (distance != 0
      and first == distance
      and -distance <= depth <= distance
      and depth.units * depth.units + north.units * north.units + east.units * east.units
        <= reach * reach)
  claim if succeeds {
    result.distance == distance
      and result.depth == depth
      and result.north == north
      and result.east == east
  }

  if distance == 0 { fail Refusal.at_wellhead }
  if first != distance { fail Refusal.not_first_row(first) }
  if not (-distance <= depth <= distance) { fail Refusal.too_deep }

  // The squares are exact, so that rounding never decides a line that's just as long as it may be.
  longest = distance + slack
  is_near = -longest <= north <= longest and -longest <= east <= longest
  if not is_near or square(depth) + square(north) + square(east) > square(longest) {
    fail Refusal.too_far
  }

  TieIn { distance, depth, north, east }
}

fn square(length: Length) -> i128 { i128(length.units) * i128(length.units) }

pub fn TieIn.position(self) -> Position {
  Position { north: F64(@north), east: F64(@east), depth: @depth }
}
