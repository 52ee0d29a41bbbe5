import math { pi }
import ./helpers { Leg, path_of, rows_of }

test "from above, north is up, and from the side, the chosen bearing is to the right" {
  position = Position { north: 30.0, east: 40.0, depth: 500 }
  expect Viewpoint.above.flatten(position) == Point { x: 40.0, y: -30.0 }
  for (bearing, x) in [(0, 30.0), (90, 40.0), (180, -30.0)] {
    expect (Viewpoint.side(bearing).flatten(position) - Point { x, y: 500.0 }).length() < 1e-9
  }
}

test "an arc is traced round its circle" {
  radius = 600.0 / pi
  centre = Position { east: radius }
  points = trace_path(path_of([(300, 90, 90)]))
  expect points.size > 80 and points.all(point => point.distance_to(centre).is_near(radius, 0.001))
}

test "any well fits its frame, under a grid of a few lines" (legs: List<Leg>, bearing: u8) {
  positions = trace_path(path_of(rows_of(legs[..min(legs.size, 8)])))
  frame = Frame.around(positions, each(Viewpoint.above, Viewpoint.side(bearing)))
  for position in positions {
    point = frame.place(position)
    expect 40.0 < point.x < width - 40.0 and 40.0 < point.y < height - 40.0
  }

  expect 2 <= frame.ticks_across().size <= 8 and 3 <= frame.ticks_down().size <= 8
}

test "the side view faces the furthest station, even if the well comes back" {
  expect widest_bearing(path_of([(0, 30, 250), (500, 30, 250), (600, 30, 70), (1099, 30, 70)]))
    == 250
  expect widest_bearing(path_of([(0, 30, 359.9), (100, 30, 359.9)])) == 0
}
