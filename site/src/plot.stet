// Flattens the path for a drawing, and fits it to the drawing's frame.
import ./arc { Position }
import ./heading { Vector }
import ./path { Path, Station }

// x runs to the right, and y runs down the screen.
pub data Point { x: F64 = 0.0, y: F64 = 0.0 }
pub Point is vector

pub fn Point.length(self) -> F64 { @x.hypot(@y) }

// A quarter turn clockwise from this direction, of length 1. If there's no direction, it's left.
pub fn Point.square_to(self) -> Point {
  if @length() < 1e-6 { Point { x: -1.0 } } else { Point { x: -@y, y: @x } / @length() }
}

// From above, north is up. From the side, `bearing` is the compass direction that's to the right.
pub type Viewpoint = above | side(bearing: Int)

pub fn Viewpoint.flatten(self, vector: Vector) -> Point {
  match self {
    :above => Point { x: vector.east, y: -vector.north }
    :side(bearing) => {
      angle = F64(bearing).to_radians()
      Point { x: vector.north * angle.cos() + vector.east * angle.sin(), y: vector.down }
    }
  }
}

// The bearing of the station that's furthest sideways, along which the well looks widest.
pub fn widest_bearing(course: Path) -> Int {
  furthest = course.stations.max_by(station => station.position.offset()) else return 0
  furthest.position.bearing().round().to_int_clamped(0, 360) % 360
}

// A piece of the hole, drawn as the parabola from `start` to `end` whose headings there meet at
// `corner`. Pieces join smoothly, and a parabola stays one when it's flattened or enlarged, so the
// same curves serve every drawing. They're floats, which are much quicker than a Position's depth.
pub data Curve { start: Vector, corner: Vector, end: Vector }

// How far a curve may be from its arc, in the survey's unit. That's half a unit of the closest
// drawing there can be, which shows `least_span` at the greatest zoom.
const most_stray = 0.00025

pub fn trace_arc(station: Station) -> List<Curve> {
  arc = station.arc
  length = F64(arc.length())

  // One parabola strays by this much, and n of them by n⁴ times less, if none bends past 45°.
  stray = length * arc.bend.powi(3) / 128.0
  needed = max((stray / most_stray).sqrt().sqrt(), arc.bend.to_degrees() / 45.0)
  pieces = max(needed.ceil().to_int() else panic("an arc is finite"), 1)

  bend = arc.bend / F64(pieces)
  to_corner = length / F64(pieces) * if bend == 0.0 { 0.5 } else { (bend / 2.0).tan() / bend }
  var curves = List<Curve>(), start = station.start.vector()
  for piece in 0..pieces {
    corner = start + arc.heading_at(bend * F64(piece)) * to_corner
    end = corner + arc.heading_at(bend * F64(piece + 1)) * to_corner
    curves.push(Curve { start, corner, end })
    start = end
  }

  curves
}

pub fn trace_path(course: Path) -> List<Curve> {
  course.stations.flat_map(station => trace_arc(station))
}

// What a frame has to hold, to hold all of a chain of curves from the wellhead. A curve reaches no
// further than halfway from either of its ends to its corner.
pub fn bounds(curves: [Curve]) -> List<Vector> {
  var places = List<Vector>()
  for curve in curves {
    places.push((curve.start + curve.corner) / 2.0)
    places.push((curve.corner + curve.end) / 2.0)
  }

  if curves.last() is some(last) { places.push(last.end) }
  places
}

// A drawing's size, and the room that's kept round the well for labels, in the drawing's units.
pub const width = 400.0
pub const height = 440.0
const size = Point { x: width, y: height }
const margin = Point { x: 52.0, y: 50.0 }

// A vertical well is a dot from above, so a drawing always spans at least this much ground.
const least_span = 10.0

// Where things are drawn. The one `scale` serves both ways, so that angles look as they really are.
pub data Frame { viewpoint: Viewpoint, wellhead: Point, scale: F64 }

// The closest frame that shows the wellhead and all of these places.
pub fn Frame.around(places: [Vector], viewpoint: Viewpoint) -> Frame {
  var low = Point {}, high = Point {}
  for place in places {
    point = viewpoint.flatten(place)
    low = Point { x: min(low.x, point.x), y: min(low.y, point.y) }
    high = Point { x: max(high.x, point.x), y: max(high.y, point.y) }
  }

  (room, span) = (size - margin * 2.0, high - low)
  scale = min(room.x / max(span.x, least_span), room.y / max(span.y, least_span))
  Frame { viewpoint, wellhead: size / 2.0 - (low + high) * (scale / 2.0), scale }
}

// Whether a place is in sight, and clear of the drawing's edges.
pub fn Frame.shows(self, place: Vector) -> Bool {
  (point, edge) = (@project(place), margin / 2.0)
  edge.x <= point.x <= width - edge.x and edge.y <= point.y <= height - edge.y
}

pub fn Frame.place(self, position: Position) -> Point { @project(position.vector()) }

fn Frame.project(self, place: Vector) -> Point { @wellhead + @viewpoint.flatten(place) * @scale }

// Enlarges the drawing by a factor, and brings one point of it to the middle.
pub fn Frame.enlarged(self, factor: F64, middle: Point) -> Frame {
  Frame { ..self, wellhead: size / 2.0 + (@wellhead - middle) * factor, scale: @scale * factor }
}

// How far a tap may miss by.
const reach = 28.0

// The index of the position that's drawn closest to a point, if any is within reach.
pub fn Frame.nearest(self, positions: [Position], point: Point) -> Size? {
  gaps = positions.map(position => (@place(position) - point).length())
  least = try gaps.min()
  if least <= reach { gaps.find(least) } else { none }
}

// An SVG path along a chain of curves.
pub fn Frame.line(self, curves: [Curve]) -> Text {
  first = curves.first() else return ""
  pieces = curves.map(it => "Q{@project(it.corner).coordinates()} {@project(it.end).coordinates()}")
  "M{@project(first.start).coordinates()}{pieces.join("")}"
}

// An SVG path with a stroke of no length at each position, which a round cap shows as a dot.
pub fn Frame.dots(self, positions: [Position]) -> Text {
  positions.map(position => "M{@place(position).coordinates()}h0").join("")
}

pub fn Point.coordinates(self) -> Text { "{@x.to_fixed(2)} {@y.to_fixed(2)}" }

// Where to centre the label of a line: beside it, on the side that's away from `obstacle`. On a
// long line it stays near the end, which is the part that's in sight after zooming.
pub fn label_place(start: Point, end: Point, obstacle: Point) -> Point {
  back = start - end
  on_line = end + back * min(0.5, 130.0 / back.length())
  (square, toward) = (back.square_to(), obstacle - end)
  side = if square.x * toward.x + square.y * toward.y > 0.0 { -square } else { square }
  place = on_line + side * (side.x.abs() * 40.0 + side.y.abs() * 14.0)

  // A label that the edge would cut off is moved in, unless its line is out of sight too.
  if 0.0 <= on_line.x <= width {
    Point { ..place, x: place.x.clamp(38.0, width - 38.0) }
  } else {
    place
  }
}

// A line of the grid. `value` is how far it is from the wellhead, and `at` is where it's drawn.
pub data Tick { key index: Int, value: F64, at: F64 }

const least_grid_gap = 56.0

// The ground between two lines of the grid, which is 1, 2 or 5 times a power of ten.
pub fn Frame.grid_step(self) -> F64 {
  least = least_grid_gap / @scale
  power = (10.0).pow(least.log10().floor())
  power * ([1.0, 2.0, 5.0].first_where(factor => factor * power >= least) else 10.0)
}

pub fn Frame.ticks_across(self) -> List<Tick> { @ticks(@wellhead.x, width) }
pub fn Frame.ticks_down(self) -> List<Tick> { @ticks(@wellhead.y, height) }

fn Frame.ticks(self, zero: F64, extent: F64) -> List<Tick> {
  step = @grid_step()
  gap = step * @scale
  (first, last) =
    ((-zero / gap).ceil().to_int_clamped(), ((extent - zero) / gap).floor().to_int_clamped())
  var ticks = List<Tick>()
  for index in first..=last {
    ticks.push(Tick { index, value: F64(index) * step, at: zero + F64(index) * gap })
  }

  ticks
}
