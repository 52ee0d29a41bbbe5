// Where the numbered drops that mark inflows stand in a drawing.
import ./path { Path }
import ./plot { Frame, Point }
import ./project { Inflow }

// An inflow's number in the list, and its place on the well. `outward` is square to the hole there.
pub data Pin { key number: Int, tip: Point, outward: Point }

// There's one for each inflow that the path reaches.
pub fn pins_for(inflows: [Inflow], course: Path, frame: Frame) -> List<Pin> {
  claim every at, inflow in inflows {
    course.locate(inflow.distance) is none or result.any(pin => pin.number == at + 1)
  }

  // Each is on its own inflow, and has the number that the list gives that.
  claim every pin in result {
    1 <= pin.number <= inflows.size
      and course.locate(inflows[pin.number - 1].distance) is some(spot)
      and identical(pin.tip, frame.place(spot.position))
  }

  claim every at in 1..result.size { result[at - 1].number < result[at].number }

  var pins = List<Pin>()
  for at, inflow in inflows {
    spot = course.locate(inflow.distance) else continue
    outward = frame.viewpoint.flatten(spot.heading).square_to()
    pins.push(Pin { number: at + 1, tip: frame.place(spot.position), outward })
  }

  pins
}

pub const radius = 9.0

// The body of a drop, which stands for one inflow or several. It's a circle that's drawn out by
// `stretch` to the left and the right, to hold its label.
pub type Drop {
  pub readonly pins: List<Pin>,
  pub readonly label: Text,
  pub readonly middle: Point,
  pub readonly stretch: F64,
}
  claim not @pins.is_empty()

const character_width = 7.7

fn Drop.new(take pins: List<Pin>) -> Drop {
  require not pins.is_empty()
  claim is_permutation(result.pins, old pins) and result.is_in_place()

  pins.sort_by(pin => pin.number)
  label = label_for(pins.map(pin => pin.number))
  stretch = stretch_for(label)
  middle = middle_for(pins[0], stretch)
  Drop { pins, label, middle, stretch }
}

// Whether its label, its width and its place are the ones that its pins give it.
spec fn Drop.is_in_place(self) -> Bool {
  opaque
  (every at in 1..@pins.size { @pins[at - 1].number <= @pins[at].number })
    and @label == label_for(@pins.map(pin => pin.number))
    and identical(@stretch, stretch_for(@label))
    and identical(@middle, middle_for(@pins[0], @stretch))
}

fn stretch_for(label: Str) -> F64 { F64(max(label.char_count() - 2, 0)) * character_width / 2.0 }

// A drop stands beside the hole at its first inflow, so as not to cover it.
fn middle_for(first: Pin, stretch: F64) -> Point {
  (tip, outward) = (first.tip, first.outward)
  var middle = tip + outward * (2.0 * radius) + Point { x: outward.x * stretch }

  // A wide one that the edge would cut off is moved in, unless its inflow is out of sight too.
  if stretch > 0.0 and 0.0 <= tip.x <= plot.width {
    middle.x = middle.x.clamp(stretch + radius, plot.width - stretch - radius)
  }

  middle
}

// A label with more runs of numbers than this would hide much of the well, so it gives a count.
const most_runs = 3

// As in "2–3", or "1, 4–6" where the well comes back by itself.
fn label_for(numbers: [Int]) -> Text {
  var runs = List<(Int, Int)>()
  for number in numbers {
    if runs.last() is some(run) and run.1 + 1 == number {
      runs[runs.size - 1].1 = number
    } else {
      runs.push((number, number))
    }
  }

  if runs.size > most_runs { return "{numbers.size} inflows" }
  runs.map(((first, last)) => if first == last { "{first}" } else { "{first}–{last}" }).join(", ")
}

fn Drop.overlaps(self, other: Drop) -> Bool {
  // Drops are 18 units tall. Those that are clear of each other either way don't overlap, and those
  // whose numbers would touch do.
  spec across = (@middle.x - other.middle.x).abs() - @stretch - other.stretch
  spec down = (@middle.y - other.middle.y).abs()
  claim if across > 18.001 or down > 18.001 { not result }
  claim if across <= 15.4 and down <= 9.0 { result }

  apart = @middle - other.middle
  gap = max(apart.x.abs() - @stretch - other.stretch, 0.0)
  gap * gap + apart.y * apart.y < (2.0 * radius) * (2.0 * radius)
}

// The middle of the circle that's nearest to a point, of all those that make up the body.
pub fn Drop.core_near(self, point: Point) -> Point {
  Point { ..@middle, x: point.x.clamp(@middle.x - @stretch, @middle.x + @stretch) }
}

// A tap may miss by a little.
pub fn Drop.is_under(self, point: Point) -> Bool {
  (@core_near(point) - point).length() <= radius + 3.0
}

spec fn Drop.marks(self, number: Int) -> Bool { @pins.any(pin => pin.number == number) }

spec fn pins_of(drops: [Drop]) -> List<Pin> { drops.flat_map(drop => drop.pins) }

spec fn are_apart(drops: [Drop]) -> Bool {
  every later in 0..drops.size {
    every earlier in 0..later { not drops[earlier].overlaps(drops[later]) }
  }
}

// Whether a drop is for one inflow, or stands in for two drops that would overlap, and the same
// goes for each of those.
spec fn Drop.is_called_for(self) -> Bool {
  decreases @pins.size

  @is_in_place()
    and (@pins.size == 1 or any first: Drop {
      any second: Drop {
        first.pins.size + second.pins.size == @pins.size
          and is_permutation(@pins, first.pins + second.pins)
          and first.overlaps(second)
          and first.is_called_for()
          and second.is_called_for()
      }
    })
}

// Whether these are just the drops that the pins would have by themselves.
spec fn are_unjoined(drops: [Drop], pins: [Pin]) -> Bool {
  drops.size == pins.size and every at, drop in drops { identical(drop, Drop([pins[at]])) }
}

spec fn are_all_clear(pins: [Pin]) -> Bool {
  every later in 0..pins.size {
    every earlier in 0..later { not Drop([pins[earlier]]).overlaps(Drop([pins[later]])) }
  }
}

pub fn arrange(pins: [Pin]) -> List<Drop> {
  // No drop covers another, and no inflow is left without one.
  claim are_apart(result)
  claim every pin in pins {
    any drop in result { drop.marks(pin.number) }
  }

  // No inflow is in two drops, and inflows only share one where theirs would overlap.
  claim is_permutation(pins_of(result), pins)
  claim every drop in result { drop.is_called_for() }

  // Inflows that all have room for their own drops get them.
  claim if are_all_clear(pins) { are_unjoined(result, pins) }

  var drops = List<Drop>()
  for done, pin in pins {
    invariant is_permutation(pins_of(drops), pins[..done])

    add(edit drops, Drop([pin]))
  }

  drops
}

// Joining two makes a wider drop, which may then reach a third.
fn add(edit drops: List<Drop>, added: Drop) {
  proved require added.is_called_for() and every other in drops { other.is_called_for() }
  proved require are_apart(drops)
  claim are_apart(drops) and every other in drops { other.is_called_for() }
  claim is_permutation(pins_of(drops), pins_of(old drops) + added.pins)
  claim if (old drops).all(other => not other.overlaps(added)) {
    identical(drops, old drops + [added])
  }

  var drop = added
  while drops.find_where(other => other.overlaps(drop)) is some(at) {
    invariant drop.is_called_for() and every other in drops { other.is_called_for() }
    invariant is_permutation(pins_of(drops) + drop.pins, pins_of(old drops) + added.pins)

    drop = Drop(drops.remove(at).pins + drop.pins)
  }

  drops.push(drop)
}

expect label_for([7]) == "7" and label_for([2, 3]) == "2–3" and label_for([1, 4, 5, 6]) == "1, 4–6"
expect label_for([1, 3, 5]) == "1, 3, 5" and label_for([1, 3, 5, 7, 8]) == "5 inflows"
