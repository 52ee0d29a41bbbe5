// The minimum curvature method: two readings are joined by the one circular arc that leaves along
// the first one's heading, arrives along the second's, and is as long as the hole between them.
import math { pi }
import ./heading { Vector }
import ./reading { Correction, Distance, Length, Reading }

// A place, or the move from one place to another. Depth is an exact decimal, so that the rule about
// it holds exactly however many moves are added up.
pub data Position { north: F64 = 0.0, east: F64 = 0.0, depth: Length = 0 }

pub fn Position.plus(self, move: Position) -> Position {
  Position { north: @north + move.north, east: @east + move.east, depth: @depth + move.depth }
}

pub fn Position.vector(self) -> Vector { Vector { north: @north, east: @east, down: F64(@depth) } }

// How far it is sideways from the wellhead.
pub fn Position.offset(self) -> F64 { @north.hypot(@east) }

pub fn Position.bearing(self) -> F64 { heading.bearing(@north, @east) }

pub fn Position.distance_to(self, other: Position) -> F64 {
  (@north - other.north).hypot(@east - other.east).hypot(F64(@depth - other.depth))
}

// Degrees of bend in a standard length of hole, which drillers call dogleg severity. It's rounded
// to what the page shows, so a bend that's shown as equal to the limit is never over it.
pub type Sharpness = Decimal(2)

// An angle between two headings, in radians.
pub type Bend = F64 where 0.0 <= it <= pi

// `forward` is the heading at the start, and `inward` points from there to the middle of the
// circle.
pub type Arc {
  pub readonly from: Reading,
  pub readonly to: Reading,
  pub readonly bend: Bend,
  forward: Vector,
  inward: Vector,
}

// Headings that differ by less than this don't say which plane the arc lies in.
const least_sideways = 1e-12

pub fn Arc.new(from: Reading, to: Reading) -> Arc {
  // It sets out the way that its first reading points, and bends as far as its second one says.
  claim result.from == from and result.to == to
  claim identical(result.forward, heading.of(from))
  claim identical(result.bend, heading.angle_between(from, to))

  (forward, end) = (heading.of(from), heading.of(to))

  // Where the headings are all but opposite, much of what's left the first time is rounding.
  sideways = end.without_part_along(forward).without_part_along(forward)

  // A straight hole needs no plane. One that turns right round fits any, so it's turned to the
  // right.
  inward = if sideways.length() < least_sideways {
    heading.right_of(from)
  } else {
    sideways / sideways.length()
  }

  Arc { from, to, bend: heading.angle_between(from, to), forward, inward }
}

// The same arc with a correction added to both of its directions, though `from` and `to` stay as
// they were pasted. It's swung round whole, since working it out afresh would round differently,
// and that could change a depth or tip a bend over the limit.
pub fn Arc.corrected(self, by: Correction) -> Arc {
  claim result.descends_like(self)
  claim if by == 0 { identical(result, self) }

  if by == 0 { return self }
  angle = F64(by).to_radians()
  Arc { ..self, forward: @forward.turned(angle), inward: @inward.turned(angle) }
}

pub fn Arc.length(self) -> Length { @to.distance - @from.distance }

// Whether the hole ends up pointing back the way that it came.
pub fn Arc.is_reversal(self) -> Bool { @bend.to_degrees() > 179.9999 }

// `scale` converts the arc's length to the unit that `standard_length` is in.
pub fn Arc.sharpness(self, standard_length: Int, scale: F64 = 1.0) -> Sharpness {
  if @length() <= 0 { return 0 }
  degrees = @bend.to_degrees() * F64(standard_length) / (F64(@length()) * scale)
  Sharpness.from_float(degrees, :half_up) else panic("a bend is at most 180 degrees")
}

fn Arc.bend_after(self, along: Distance) -> F64 {
  if @length() <= 0 { 0.0 } else { @bend * F64(along) / F64(@length()) }
}

pub fn Arc.heading_after(self, along: Distance) -> Vector { @heading_at(@bend_after(along)) }

// The heading where the arc has bent through an angle.
pub fn Arc.heading_at(self, angle: F64) -> Vector { @forward * angle.cos() + @inward * angle.sin() }

// The chord of an arc points the way that its middle does, and is a little shorter than it.
fn Arc.chord_after(self, along: Distance) -> Vector {
  half = @bend_after(along) / 2.0
  shortening = if half == 0.0 { 1.0 } else { half.sin() / half }
  @heading_at(half) * (F64(along) * shortening)
}

// Whether two arcs bend as much, and go down as far at every point, whichever way they face.
pub spec fn Arc.descends_like(self, other: Arc) -> Bool {
  @from == other.from
    and @to == other.to
    and identical(@bend, other.bend)
    and identical(@forward.down, other.forward.down)
    and identical(@inward.down, other.inward.down)
}

pub proof fn like_arcs_reach_one_depth(one: Arc, other: Arc, along: Distance) {
  require one.descends_like(other)

  claim if one.move_after(along) returns first and other.move_after(along) returns second {
    first.depth == second.depth
  }
}

// The move from the start of the arc to the point that's `along` it.
pub fn Arc.move_after(self, along: Distance) -> Position {
  claim -along <= result.depth <= along

  // It's the chord, with its depth rounded to a millionth. Nothing is trimmed to fit the rule.
  spec exact = @chord_after(along)
  claim identical(result.north, exact.north) and identical(result.east, exact.east)
  claim Length.from_float(exact.down, :half_even) == result.depth

  // A float's error is far under a millionth, so only a slip in the trigonometry could panic here.
  chord = @chord_after(along)
  depth = Length.from_float(chord.down, :half_even) else panic("a chord is finite")
  if depth.abs() > along { panic("a chord is no longer than its arc") }
  Position { north: chord.north, east: chord.east, depth }
}
