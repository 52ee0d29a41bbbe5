// Where the numbered drops that mark inflows stand in a drawing.
import ./path { Path }
import ./plot { Frame, Point }
import ./project { Inflow }

// An inflow's number in the list, and its place on the well. `outward` is square to the hole there.
pub data Pin { key number: Int, tip: Point, outward: Point }

// There's one for each inflow that the path reaches.
pub fn pins_for(inflows: [Inflow], course: Path, frame: Frame) -> List<Pin> {
  var pins = List<Pin>()
  for at, inflow in inflows {
    spot = course.locate(inflow.distance) else continue
    outward = frame.viewpoint.flatten(spot.heading).square_to()
    pins.push(Pin { number: at + 1, tip: frame.place(spot.position), outward })
  }

  pins
}

pub const radius = 9.0

// The body of a drop, which stands for one inflow or several. It's a circle that's drawn out by
// `stretch` to the left and the right, to hold its label.
pub type Drop {
  pub readonly pins: List<Pin>,
  pub readonly label: Text,
  pub readonly middle: Point,
  pub readonly stretch: F64,
}
  claim not @pins.is_empty()

const character_width = 7.7

// It stands beside the hole at its first inflow, so as not to cover it.
fn Drop.new(take pins: List<Pin>) -> Drop {
  require not pins.is_empty()
  claim is_permutation(result.pins, old pins)

  pins.sort_by(pin => pin.number)
  label = label_for(pins.map(pin => pin.number))
  stretch = F64(max(label.char_count() - 2, 0)) * character_width / 2.0
  (tip, outward) = (pins[0].tip, pins[0].outward)
  var middle = tip + outward * (2.0 * radius) + Point { x: outward.x * stretch }

  // A wide one that the edge would cut off is moved in, unless its inflow is out of sight too.
  if stretch > 0.0 and 0.0 <= tip.x <= plot.width {
    middle.x = middle.x.clamp(stretch + radius, plot.width - stretch - radius)
  }

  Drop { pins, label, middle, stretch }
}

// A label with more runs of numbers than this would hide much of the well, so it gives a count.
const most_runs = 3

// As in "2–3", or "1, 4–6" where the well comes back by itself.
fn label_for(numbers: [Int]) -> Text {
  var runs = List<(Int, Int)>()
  for number in numbers {
    if runs.last() is some(run) and run.1 + 1 == number {
      runs[runs.size - 1].1 = number
    } else {
      runs.push((number, number))
    }
  }

  if runs.size > most_runs { return "{numbers.size} inflows" }
  runs.map(((first, last)) => if first == last { "{first}" } else { "{first}–{last}" }).join(", ")
}

fn Drop.overlaps(self, other: Drop) -> Bool {
  apart = @middle - other.middle
  max(apart.x.abs() - @stretch - other.stretch, 0.0).hypot(apart.y) < 2.0 * radius
}

// The middle of the circle that's nearest to a point, of all those that make up the body.
pub fn Drop.core_near(self, point: Point) -> Point {
  Point { ..@middle, x: point.x.clamp(@middle.x - @stretch, @middle.x + @stretch) }
}

// A tap may miss by a little.
pub fn Drop.is_under(self, point: Point) -> Bool {
  (@core_near(point) - point).length() <= radius + 3.0
}

spec fn Drop.marks(self, number: Int) -> Bool { @pins.any(pin => pin.number == number) }

pub fn arrange(pins: [Pin]) -> List<Drop> {
  // No drop covers another, and no inflow is left without one.
  claim every later in 0..result.size {
    every earlier in 0..later { not result[earlier].overlaps(result[later]) }
  }

  claim every pin in pins {
    any drop in result { drop.marks(pin.number) }
  }

  var drops = List<Drop>()
  for done, pin in pins {
    invariant every earlier in pins[..done] {
      any other in drops { other.marks(earlier.number) }
    }

    // Joining two makes a wider drop, which may then reach a third.
    var drop = Drop([pin])
    while drops.find_where(other => other.overlaps(drop)) is some(at) {
      invariant drop.marks(pin.number)
      invariant every earlier in pins[..done] {
        drop.marks(earlier.number) or any other in drops { other.marks(earlier.number) }
      }

      drop = Drop(drops.remove(at).pins + drop.pins)
    }

    drops.push(drop)
  }

  drops
}

expect label_for([7]) == "7" and label_for([2, 3]) == "2–3" and label_for([1, 4, 5, 6]) == "1, 4–6"
expect label_for([1, 3, 5]) == "1, 3, 5" and label_for([1, 3, 5, 7, 8]) == "5 inflows"
