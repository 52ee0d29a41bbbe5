import ./reading { Distance }

fn at_distances(distances: [Distance]) -> List<Reading> {
  List.filled_by(distances.size, i => Reading {
    line: i + 1,
    distance: distances[i],
    tilt: 0,
    azimuth: 0,
  })
}

fn named_lines(distances: [Distance]) -> List<(Int, Int)> {
  backsteps(at_distances(distances)).map(found => (found.reading.line, found.above.line))
}

test "a repeated distance and a shorter one are both named, each with the row above it" {
  expect named_lines([0, 30, 30, 90, 60, 120]) == [(3, 2), (5, 4)]
}

test "one distance that's far too long doesn't get every later row named" {
  expect named_lines([0, 3000, 60, 90, 120]) == [(3, 2)]
}

test "a survey stops at the first row that's out of order, and isn't sorted" {
  expect Survey(at_distances([0, 60, 30, 90])).readings == at_distances([0, 60])
}

test "the smallest increase is enough, and so are one row and none" {
  expect named_lines([1, 1.000001]).is_empty()
  expect named_lines([5]).is_empty() and named_lines([]).is_empty()
  expect Survey([]).readings.is_empty()
}
