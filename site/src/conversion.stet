// Converts lengths to the other unit, and rounds them for a file without breaking the rules about
// distance and depth.
import ./reading { Length }
import ./unit { Unit }

// A converted length that hasn't been rounded. A foot is 381/1250 of a metre, so whichever way it
// went, it's a whole number of parts, where a millionth of the new unit has 381 × 1250 of them.
pub type Exact = Int

const parts = 381 * 1250

pub fn convert(length: Length, from: Unit) -> Exact {
  match from {
    :metres => length.units * 1250 * 1250
    :feet => length.units * 381 * 381
  }
}

// For a length that's in the new unit already.
fn exactly(length: Length) -> Exact { length.units * parts }

const hundredth: Length = 0.01
const millionth: Length = 0.000001

// Rounds down to a millionth.
fn floor(value: Exact) -> Length { Length.units(value.floor_div(parts)) }

// A tie always goes up.
pub fn nearest(value: Exact, step: Length = hundredth) -> Length {
  step * (2 * value + exactly(step)).floor_div(2 * exactly(step))
}

// Rounds a survey's distances so that they still increase, and the file can be opened again.
pub fn round_apart(distances: [Exact]) -> List<Length> {
  var written = List<Length>()
  for at, distance in distances {
    own = round_between(distances.get(at - 1), distance, distances.get(at + 1))

    // Rows that are a millionth of a foot apart can share a millionth of a metre. Thousands of them
    // together would be pushed too far from where they are, and that matters more than reopening.
    furthest = floor(distance) + 0.005
    written.push(
      if written.last() is some(above) { max(own, min(above + millionth, furthest)) } else { own }
    )
  }

  written
}

// With the fewest decimals, from two to six, that tell it from its neighbours.
fn round_between(above: Exact?, distance: Exact, below: Exact?) -> Length {
  for step in [hundredth, 0.001, 0.0001, 0.00001] {
    rounded = nearest(distance, step: step)
    if above.map(it => nearest(it, step: step)) != rounded
        and below.map(it => nearest(it, step: step)) != rounded {
      return rounded
    }
  }

  nearest(distance, step: millionth)
}
