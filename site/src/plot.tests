import math { pi }
import ./helpers { Leg, drawn_by, gap_to, path_of, pixel, rows_of }
import ./reading { Distance, Tilt }

test "from above, north is up, and from the side, the chosen bearing is to the right" {
  position = Position { north: 30.0, east: 40.0, depth: 500 }
  expect Viewpoint.above.flatten(position) == Point { x: 40.0, y: -30.0 }
  for (bearing, x) in [(0, 30.0), (90, 40.0), (180, -30.0)] {
    expect (Viewpoint.side(bearing).flatten(position) - Point { x, y: 500.0 }).length() < 1e-9
  }
}

test "an arc is traced round its circle" {
  radius = 600.0 / pi
  centre = Position { east: radius }
  points = trace_path(path_of([(300, 90, 90)]))
  expect points.size > 80 and points.all(point => point.distance_to(centre).is_near(radius, 0.001))
}

test "any well fits its frame, under a grid of a few lines" (legs: List<Leg>, bearing: u8) {
  positions = trace_path(path_of(rows_of(legs[..min(legs.size, 8)])))
  frame = Frame.around(positions, each(Viewpoint.above, Viewpoint.side(bearing)))
  for position in positions {
    point = frame.place(position)
    expect 40.0 < point.x < width - 40.0 and 40.0 < point.y < height - 40.0
  }

  expect 2 <= frame.ticks_across().size <= 8 and 3 <= frame.ticks_down().size <= 8
}

test "the side view faces the furthest station, even if the well comes back" {
  expect widest_bearing(path_of([(0, 30, 250), (500, 30, 250), (600, 30, 70), (1099, 30, 70)]))
    == 250
  expect widest_bearing(path_of([(0, 30, 359.9), (100, 30, 359.9)])) == 0
}

// The hole at so many even steps along each arc. It's found as an inflow is.
fn positions_along(course: Path, steps: Int) -> List<Position> {
  course.stations.flat_map(station => List.filled_by(steps + 1, i => {
    distance = station.arc.from.distance + (station.arc.length() * i).div(steps, :down)
    course.locate(Distance(distance))?.position else panic("the path reaches it")
  }))
}

// Dividing the tilts makes a well nearly vertical, and stretching it makes its arcs long.
fn well_of(legs: [Leg], divisor: Int, stretch: Int) -> Path {
  rows = rows_of(legs[..min(legs.size, 3)])
  path_of(rows.map(row => (Distance(row.0 * stretch), Tilt(row.1.div(divisor, :down)), row.2)))
}

// A line that keeps this close to a smooth one at the greatest zoom has no corner to see.
test "the line of any well stays within a pixel of its arcs, however far it's zoomed" (
  legs: List<Leg>,
  bearing: u8,
) {
  set_time_limit(120s)
  course = well_of(legs, each(1, 200), each(1, 100))
  if course.stations.is_empty() { return }
  outline = trace_path(course)
  whole = Frame.around(outline, each(Viewpoint.above, Viewpoint.side(bearing)))
  arcs = positions_along(course, 48).map(position => whole.place(position))
  expect drawn_by(whole.line(outline)).all(point => gap_to(arcs, point) < pixel)

  for frame in [whole, whole.enlarged(64.0, whole.wellhead)] {
    line = drawn_by(frame.line(outline))
    expect positions_along(course, 7).all(position => gap_to(line, frame.place(position)) < pixel)
  }
}
