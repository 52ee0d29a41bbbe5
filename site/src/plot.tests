import math { pi }
import ./helpers { Leg, drawn_by, gap_to, path_of, pixel, rows_of }
import ./reading { Azimuth, Distance, Tilt }
import ./viewport { most_zoom }

test "from above, north is up, and from the side, the chosen bearing is to the right" {
  position = Position { north: 30.0, east: 40.0, depth: 500 }.vector()
  expect Viewpoint.above.flatten(position) == Point { x: 40.0, y: -30.0 }
  for (bearing, x) in [(0, 30.0), (90, 40.0), (180, -30.0)] {
    expect (Viewpoint.side(bearing).flatten(position) - Point { x, y: 500.0 }).length() < 1e-9
  }
}

test "an arc is traced round its circle" {
  radius = 600.0 / pi
  centre = Position { east: radius }
  curves = trace_path(path_of([(300, 90, 90)]))
  expect curves.all(curve => (curve.end - centre.vector()).length().is_near(radius, 0.001))

  // This is drawn at 100 units to the metre.
  frame = Frame { viewpoint: :side(90), wellhead: Point {}, scale: 100.0 }
  points = drawn_by(frame.line(curves))
  expect points.size > 80
    and points.all(point => (point - frame.place(centre)).length().is_near(radius * 100.0, 0.1))
}

test "any well fits its frame, under a grid of a few lines" (legs: List<Leg>, bearing: u8) {
  course = well_of(legs[..min(legs.size, 8)], each(1, 200), 1)
  frame = Frame.around(bounds(trace_path(course)), each(Viewpoint.above, Viewpoint.side(bearing)))
  for position in positions_along(course, 24) {
    point = frame.place(position)
    expect 40.0 < point.x < width - 40.0 and 40.0 < point.y < height - 40.0
  }

  expect 2 <= frame.ticks_across().size <= 8 and 3 <= frame.ticks_down().size <= 8
}

test "the side view faces the furthest station, even if the well comes back" {
  expect widest_bearing(path_of([(0, 30, 250), (500, 30, 250), (600, 30, 70), (1099, 30, 70)]))
    == 250
  expect widest_bearing(path_of([(0, 30, 359.9), (100, 30, 359.9)])) == 0
}

// The hole at so many even steps along each arc. It's found as an inflow is.
fn positions_along(course: Path, steps: Int) -> List<Position> {
  course.stations.flat_map(station => List.filled_by(steps + 1, i => {
    distance = station.arc.from.distance + (station.arc.length() * i).div(steps, :down)
    course.locate(Distance(distance))?.position else panic("the path reaches it")
  }))
}

// Dividing the tilts makes a well nearly vertical, and stretching it makes its arcs long.
fn well_of(legs: [Leg], divisor: Int, stretch: Int) -> Path {
  path_of(
    rows_of(legs).map(row => (Distance(row.0 * stretch), Tilt(row.1.div(divisor, :down)), row.2))
  )
}

// A line that keeps this close to a smooth one at the greatest zoom has no corner to see.
test "the line of any well stays within a pixel of its arcs, however far it's zoomed" (
  legs: List<Leg>,
  bearing: u8,
) {
  set_time_limit(120s)
  course = well_of(legs[..min(legs.size, 3)], each(1, 200), each(1, 100))
  if course.stations.is_empty() { return }
  outline = trace_path(course)
  whole = Frame.around(bounds(outline), each(Viewpoint.above, Viewpoint.side(bearing)))
  arcs = positions_along(course, 48).map(position => whole.place(position))
  expect drawn_by(whole.line(outline)).all(point => gap_to(arcs, point) < pixel)

  for frame in [whole, whole.enlarged(most_zoom, whole.wellhead)] {
    line = drawn_by(frame.line(outline))
    expect positions_along(course, 7).all(position => gap_to(line, frame.place(position)) < pixel)
  }
}

test "a well that leans out and back on one long arc fills its frame, and keeps to the arc" {
  course = path_of([(0, 0.5, 0), (100_000, 0.5, 180)])
  whole = Frame.around(bounds(trace_path(course)), :above)
  furthest = course.locate(50_000)?.position else panic("the path reaches it")
  expect (whole.wellhead - whole.place(furthest)).length().is_near(340.0, 0.1)

  close = whole.enlarged(most_zoom, whole.place(furthest))
  expect gap_to(drawn_by(close.line(trace_path(course))), close.place(furthest)) < pixel
}

test "a bend in next to no length of hole is traced, and stays where it is" {
  curves = trace_path(path_of([(0, 0, 0), (0.000001, 180, 0)]))
  expect bounds(curves).all(place => place.length() < 0.00001)
}

test "an ordinary arc takes one curve, so a long survey is quick to draw" {
  rows = List.filled_by(5000, i => (Distance(i * 20), Tilt(20 + i % 2 * 3), Azimuth(i % 3 * 5)))
  expect trace_path(path_of(rows)).size == 5000
}
