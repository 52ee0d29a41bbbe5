import ./helpers { Leg, Row, path_of, rows_of }
import ./placement { Coordinates, Elevation }
import ./reading { Azimuth, Distance, Length, Tilt }

// The distance and the depth of each row of a file, exactly as they're written.
fn figures_in(file: Str, distance_column: Size, depth_column: Size) -> List<(Length, Length)> {
  csv.rows(file, ',')[1..]
    .map(row => (length_in(row[distance_column]), length_in(row[depth_column])))
}

fn length_in(cell: Str) -> Length { Length.read(cell) else panic("that isn't a figure") }

const gauge = Gauge { limit: 5, standard_length: 30 }

test "in both files, neither depth nor elevation changes by more than the distance drilled" (
  legs: List<Leg>,
) {
  // The rule is tightest where the hole is vertical. At 60°, depths fall halfway between
  // hundredths.
  (step, tilts) = (each(Length(1), 0.01, 0.3048, 0.000_777), [0, 0, 60, 180])
  var rows = List<Row>(), distance: Length = 0
  for leg in legs[..min(legs.size, 20)] {
    for _ in 0..2 {
      distance += step * leg.length
      rows.push((Distance(distance), Tilt(tilts[leg.tilt % 4]), Azimuth(leg.azimuth)))
    }
  }

  course = path_of(rows)
  at_stations = rows.map(row => Inflow { distance: row.0, name: "Inflow" })
  wellhead = each(Elevation(212.5), -3.004, 0.005)
  placed = Placement { elevation: wellhead }
  (of_stations, of_inflows) =
    (stations(course, placed, gauge, :metres), inflows(course, placed, at_stations, :metres))
  for written in [
    figures_in(of_stations, 0, 3),
    figures_in(of_inflows, 1, 2),
    figures_in(of_stations, 0, 9).map(row => (row.0, wellhead - row.1)),
    figures_in(of_inflows, 1, 6).map(row => (row.0, wellhead - row.1)),
  ] {
    expect written.map(row => row.0) == rows.map(row => Length(row.0))
    var above: (Length, Length) = (0, 0)
    for at, row in written {
      expect (row.1 - above.1).abs() <= row.0 - above.0
      expect (row.1 - course.stations[at].position.depth).abs() <= 0.005
      above = row
    }
  }
}

test "the wellhead's coordinates and elevation only add cells to the end of each row" (
  legs: List<Leg>,
  wellhead: Coordinates,
  elevation: Elevation,
) {
  course = path_of(rows_of(legs[..min(legs.size, 5)]))
  all = [Distance(0), 99.5, 100_000].map(distance => Inflow { distance, name: "Inflow" })
  files = [Placement {}, Placement { coordinates: wellhead, elevation }].map(placed => {
    csv.rows(stations(course, placed, gauge, :feet), ',')
      + csv.rows(inflows(course, placed, all, :feet), ',')
  })

  expect files[1].map(row => row[..row.size - 3].list()) == files[0]
}

// This hole falls short of vertical by half a millionth at 90,936, so there rounding goes either
// way.
test "two inflows on one arc keep the rule about depth, though each is rounded by itself" {
  course = path_of([(0, 0.00019, 0), (100_000, 0.00019, 0)])
  all = List.filled_by(400, step => {
    Inflow { distance: Distance(90_934 + Length.units(step * 10_001)), name: "Inflow" }
  })

  file = inflows(course, Placement { elevation: 212.5 }, all, :metres)
  for written in [figures_in(file, 1, 2), figures_in(file, 1, 6)] {
    for at in 1..written.size {
      expect (written[at].1 - written[at - 1].1).abs() <= written[at].0 - written[at - 1].0
    }
  }
}
