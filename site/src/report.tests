import ./conversion { convert }
import ./helpers { Leg, Row, path_of, rows_of }
import ./placement { Coordinates, Elevation }
import ./reading { Azimuth, Correction, Distance, Length, Tilt }
import ./sheet
import ./tie_in { TieIn }

// The distance and the depth of each row of a file, exactly as they're written.
fn figures_in(file: Str, distance_column: Size, depth_column: Size) -> List<(Length, Length)> {
  csv.rows(file, ',')[1..]
    .map(row => (length_in(row[distance_column]), length_in(row[depth_column])))
}

fn length_in(cell: Str) -> Length { Length.read(cell) else panic("that isn't a figure") }

const gauge = Gauge { limit: 5, standard_length: 30 }

// A hole with rows at multiples of `step`. It's mostly straight down or up, where the rule about
// depth is tightest. At 60°, depths fall halfway between hundredths.
fn steep_rows(legs: [Leg], step: Length) -> List<Row> {
  var rows = List<Row>(), distance: Length = 0
  for leg in legs[..min(legs.size, 20)] {
    for _ in 0..3 {
      distance += step * leg.length
      rows.push((Distance(distance), Tilt([0, 0, 60, 180][leg.tilt % 4]), Azimuth(leg.azimuth)))
    }
  }

  rows
}

test "in both files, neither depth nor elevation changes by more than the distance drilled" (
  legs: List<Leg>,
) {
  rows = steep_rows(legs, each(Length(1), 0.01, 0.3048, 0.000_777))
  course = path_of(rows)
  at_stations = rows.map(row => Inflow { distance: row.0, name: "Inflow" })
  wellhead = each(Elevation(212.5), -3.004, 0.005)
  placed = Placement { elevation: wellhead }
  (of_stations, of_inflows) = (
    stations(course, placed, gauge, :metres, :metres),
    inflows(course, placed, at_stations, :metres, :metres),
  )
  for written in [
    figures_in(of_stations, 0, 3),
    figures_in(of_inflows, 1, 2),
    figures_in(of_stations, 0, 9).map(row => (row.0, wellhead - row.1)),
    figures_in(of_inflows, 1, 6).map(row => (row.0, wellhead - row.1)),
  ] {
    expect written.map(row => row.0) == rows.map(row => Length(row.0))
    var above: (Length, Length) = (0, 0)
    for at, row in written {
      expect (row.1 - above.1).abs() <= row.0 - above.0
      expect (row.1 - course.stations[at].position.depth).abs() <= 0.005
      above = row
    }
  }
}

test "the wellhead's coordinates and elevation only add cells to the end of each row" (
  legs: List<Leg>,
  wellhead: Coordinates,
  elevation: Elevation,
  wanted: Unit,
) {
  course = path_of(rows_of(legs[..min(legs.size, 5)]))
  all = [Distance(0), 99.5, 100_000].map(distance => Inflow { distance, name: "Inflow" })
  files = [Placement {}, Placement { coordinates: wellhead, elevation }].map(placed => {
    csv.rows(stations(course, placed, gauge, :feet, wanted), ',')
      + csv.rows(inflows(course, placed, all, :feet, wanted), ',')
  })

  expect files[1].map(row => row[..row.size - 3].list()) == files[0]
}

// This hole falls short of vertical by half a millionth at 90,936, so there rounding goes either
// way.
test "two inflows on one arc keep the rule about depth, though each is rounded by itself" {
  course = path_of([(0, 0.00019, 0), (100_000, 0.00019, 0)])
  all = List.filled_by(400, step => {
    Inflow { distance: Distance(90_934 + Length.units(step * 10_001)), name: "Inflow" }
  })

  file = inflows(course, Placement { elevation: 212.5 }, all, :metres, :metres)
  for written in [figures_in(file, 1, 2), figures_in(file, 1, 6)] {
    for at in 1..written.size {
      expect (written[at].1 - written[at - 1].1).abs() <= written[at].0 - written[at - 1].0
    }
  }
}

// It's worked out apart from the code that's tested.
fn exact(value: F64, from: Unit) -> F64 {
  if from == :feet { value * 0.3048 } else { value / 0.3048 }
}

test "in both converted files, depth and elevation keep the rule, and are within 0.01" (
  legs: List<Leg>,
  from: Unit,
  wellhead: Elevation,
) {
  rows = steep_rows(legs, each(Length(1), 0.01, 0.000_777, 0.000_001))
  (course, placed) = (path_of(rows), Placement { elevation: wellhead })
  at_stations = rows.map(row => Inflow { distance: row.0, name: "Inflow" })
  of_stations = stations(course, placed, gauge, from, from.other())
  of_inflows = inflows(course, placed, at_stations, from, from.other())
  for (written, top, sign) in [
    (figures_in(of_stations, 0, 3), Length(0), 1),
    (figures_in(of_inflows, 1, 2), Length(0), 1),
    (figures_in(of_stations, 0, 9), wellhead, -1),
    (figures_in(of_inflows, 1, 6), wellhead, -1),
  ] {
    expect written.size == rows.size
    var above = (Length(0), conversion.nearest(convert(top, from)))
    for at, row in written {
      level = top + course.stations[at].position.depth * sign
      expect (row.1 - above.1).abs() <= row.0 - above.0
      expect F64(row.0).is_near(exact(F64(rows[at].0), from), 0.01)
      expect F64(row.1).is_near(exact(F64(level), from), 0.01)
      above = row
    }
  }

  expect csv.rows(of_inflows, ',')[1..].all(row => row[1..].all(has_two_decimals))
}

fn has_two_decimals(cell: Text) -> Bool { cell.cut('.').1?.size == 2 }

test "a converted file of stations opens again in its own unit, however close its rows are" (
  legs: List<Leg>,
  from: Unit,
) {
  rows = steep_rows(legs, each(Length(1), 0.000_777, 0.000_001))
  opened = sheet.read(stations(path_of(rows), Placement {}, gauge, from, from.other()))
  expect opened.problems.is_empty() and opened.unit == from.other()
  expect opened.survey.readings.map(it => (it.tilt, it.azimuth)) == rows.map(it => (it.1, it.2))
}

test "each cell of a converted file is the plain one's, converted or else unchanged" (
  legs: List<Leg>,
  from: Unit,
  coordinates: Coordinates,
  elevation: Elevation,
  correction: Correction,
) {
  rows = rows_of(legs[..min(legs.size, 8)])
  first = rows.first()?.0
  tie_in = if each(false, true) and first is some(at) {
    some(TieIn(at, 1, 0.5, -0.5, at))
  } else {
    none
  }

  course = path_of(rows, correction: correction, tie_in: tie_in)
  placed = Placement { coordinates, elevation, correction, tie_in }
  all = [Distance(0), 99.5, 250, 100_000].map(distance => Inflow {
    distance,
    name: "At {distance}",
  })

  on_page = Gauge { limit: 5, standard_length: from.standard_length }
  files = [from, from.other()].map(wanted => {
    [
      stations(course, placed, on_page, from, wanted),
      inflows(course, placed, all, from, wanted),
    ].map(file => csv.rows(file, ','))
  })

  // A plain figure is out by up to 0.005 in its own unit.
  (slack, bend_ratio) =
    (0.01 + exact(0.005, from), if from == :metres { 1.016 } else { 1.0 / 1.016 })
  for which, before in files[0] {
    after = files[1][which]
    expect after.map(row => row.size) == before.map(row => row.size)
    for at in 1..before.size {
      for column, title in before[0] {
        (old_cell, cell) = (before[at][column], after[at][column])
        if not old_cell.is_empty() and title.ends_with("({from.symbol})") {
          expect after[0][column] == title.replace("({from.symbol})", "({from.other().symbol})")
          expect has_two_decimals(cell)
          expect F64(length_in(cell)).is_near(exact(F64(length_in(old_cell)), from), slack)
        } else if not old_cell.is_empty() and title.starts_with("Dogleg") {
          expect F64(length_in(cell)).is_near(F64(length_in(old_cell)) * bend_ratio, 0.0101)
        } else {
          expect cell == old_cell
        }
      }
    }
  }
}

test "a converted depth or elevation is rounded the other way, where the rule needs that" {
  // The last depth is 918.6352 ft, but 918.64 would be 328.09 deeper after 328.08 of hole.
  tie_in = TieIn(100, 80, 0, 0, 100)
  tied = path_of([(100, 0, 0), (200, 0, 0), (300, 0, 0)], tie_in: tie_in)
  expect figures_in(stations(tied, Placement { tie_in }, gauge, :metres, :feet), 0, 3)
    == [(328.08, 262.47), (656.17, 590.55), (984.25, 918.63)]

  // The second elevation is 369.0945 ft.
  vertical = path_of([(0, 0, 0), (100, 0, 0)])
  expect figures_in(stations(vertical, Placement { elevation: 212.5 }, gauge, :metres, :feet), 0, 9)
    == [(0, 697.18), (328.08, 369.1)]
}

test "two stations that would share a hundredth are the only rows with more decimals" {
  course = path_of([(50, 0, 0), (100, 0, 0), (100.01, 0, 0), (200, 0, 0)])
  expect stations(course, Placement {}, gauge, :feet, :metres).lines()[1..] == [
    "15.24,0,0,15.24,0.00,0.00,0.00,0.00,",
    "30.48,0,0,30.48,0.00,0.00,0.00,0.00,",
    "30.483,0,0,30.483,0.00,0.00,0.00,0.00,",
    "60.96,0,0,60.96,0.00,0.00,0.00,0.00,",
  ]
}

test "the largest figures that can be typed are converted" {
  placed = Placement {
    coordinates: Coordinates { easting: -100_000_000, northing: 100_000_000 },
    elevation: -100_000,
  }

  course = path_of([(0, 0, 0), (100_000, 0, 0)])
  expect stations(course, placed, gauge, :metres, :feet).lines()[2]
    == "328083.99,0,0,328083.99,0.00,0.00,0.00,0.00,,-328083989.50,328083989.50,-656167.98"

  // 30,480 m is the longest distance that can be opened again in feet.
  longest = path_of([(30_479.999, 0, 0), (30_480, 0, 0)])
  expect sheet.read(stations(longest, placed, gauge, :metres, :feet)).survey.readings
      .map(it => it.distance)
    == [99_999.997, 100_000]
}
