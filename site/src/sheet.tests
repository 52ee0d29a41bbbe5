// Which rows are named, and where the survey stops.
import ./helpers { Leg, Row, rows_of }
import ./pasting { faults_in, rows_in }

test "only a vertical row may leave out its direction" {
  expect rows_in("0,0\n30,0,-") == [(0, 0, 0), (30, 0, 0)]
  expect faults_in("30,2") == [(1, :bad_number(:direction, :missing))]
}

test "every bad row is named, in the order of the lines" {
  expect faults_in("O 0 0\n30\n-5 0 0\n60 181 0\n90 5 360.1\n1e300 0 0\nend") == [
    (1, :bad_number(:distance, :not_a_number("O"))),
    (2, :bad_number(:tilt, :missing)),
    (3, :bad_number(:distance, :out_of_range("-5"))),
    (4, :bad_number(:tilt, :out_of_range("181"))),
    (5, :bad_number(:direction, :out_of_range("360.1"))),
    (6, :bad_number(:distance, :out_of_range("1e300"))),
    (7, :bad_number(:distance, :not_a_number("end"))),
  ]
}

test "the survey stops above the first problem, of either kind" {
  expect rows_in("0 0 0\n30 x 0\n60 0 0") == [(0, 0, 0)]
  text = "0 0 0\n60 0 0\n30 0 0\n90 x 0\n20 0 0"
  expect rows_in(text) == [(0, 0, 0), (60, 0, 0)]
  expect faults_in(text).map(fault => fault.0) == [3, 4, 5]
}

test "the lines that are named are just those that don't increase" (distances: List<u8>) {
  sheet = read(distances.map(distance => "{distance} 0 0").join("\n"))
  var offending = List<Int>()
  for i in 1..distances.size {
    if distances[i] <= distances[i - 1] { offending.push(i + 1) }
  }

  expect sheet.problems.map(problem => problem.line) == offending
  kept = (offending.first() else distances.size + 1) - 1
  expect sheet.survey.readings.map(reading => reading.distance)
    == distances[..kept].map(it => Distance(it))
}

test "no text makes the reader panic" (text: Text) { _ = read(text) }

// What can happen to a row on its way from a spreadsheet, a report or a web page.
fn spoil(row: Row, separator: Str) -> Text {
  (distance, tilt, azimuth) = ("{row.0}", "{row.1}", "{row.2}")
  error = each("#N/A", "#REF!", "#VALUE!", "#DIV/0!", "#NAME?", "#NUM!", "#NULL!")
  spoiled: List<List<Text>> = [
    [Text(error), tilt, azimuth],
    [distance, Text(error), Text(error)],
    ["{distance}m", "{tilt}deg", "{azimuth}deg"],
    ["{distance}\u{2009}", "{tilt}\u{2009}", azimuth],
    ["{distance}\u{2009}{tilt}\u{2009}{azimuth}"],
    ["{distance}|{tilt}|{azimuth}"],
    ["O{distance}", tilt, azimuth],
    ["{distance} {tilt} no compass; tool stuck"],
  ]

  spoiled[each(0..spoiled.size)].join(separator)
}

test "a spoiled row is named wherever it is, and the well stops above it" (
  legs: List<Leg>,
  pick: u8,
) {
  set_time_limit(120s)
  rows = rows_of(legs[..min(legs.size, 3)])
  if rows.is_empty() { return }
  (at, separator) = (Int(pick) % rows.size, each("\t", ",", " "))
  var lines = rows.map(row => "{row.0}{separator}{row.1}{separator}{row.2}")
  lines[at] = spoil(rows[at], separator)
  text = lines.join("\n")
  expect faults_in(text).map(fault => fault.0) == [at + 1] and rows_in(text) == rows[..at]
}
