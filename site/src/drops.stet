// Where the numbered drops that mark inflows stand in a drawing.
import ./path { Path }
import ./plot { Frame, Point }
import ./project { Inflow }

// An inflow's number in the list, and its place on the well. `outward` is square to the hole there.
pub data Pin { key number: Int, tip: Point, outward: Point }

// There's one for each inflow that the path reaches.
pub fn pins_for(inflows: [Inflow], course: Path, frame: Frame) -> List<Pin> {
  var pins = List<Pin>()
  for at, inflow in inflows {
    spot = course.locate(inflow.distance) else continue
    outward = frame.viewpoint.flatten(spot.heading).square_to()
    pins.push(Pin { number: at + 1, tip: frame.place(spot.position), outward })
  }

  pins
}

pub const radius = 9.0

// The body of a drop, which carries its label. It stands beside the hole, so as not to cover it.
pub type Drop { pub readonly pins: List<Pin>, pub readonly label: Text, pub readonly middle: Point }
  claim not @pins.is_empty()

fn Drop.new(pin: Pin) -> Drop {
  Drop { pins: [pin], label: "{pin.number}", middle: pin.tip + pin.outward * (2.0 * radius) }
}

fn Drop.overlaps(self, other: Drop) -> Bool { (@middle - other.middle).length() < 2.0 * radius }

// A tap may miss by a little.
pub fn Drop.is_under(self, point: Point) -> Bool { (@middle - point).length() <= radius + 3.0 }

pub fn arrange(pins: [Pin]) -> List<Drop> {
  // No drop covers another, and no inflow is left without one.
  claim every later in 0..result.size {
    every earlier in 0..later { not result[earlier].overlaps(result[later]) }
  }

  claim every pin in pins {
    any drop in result { drop.pins.any(it => it.number == pin.number) }
  }

  pins.map(pin => Drop(pin))
}
