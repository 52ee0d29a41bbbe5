import ./columns { Tie }
import ./helpers { Leg, Row, rows_of }
import ./pasting { faults_in, rows_in }

test "a header says which columns to read" {
  expect rows_in("Well\tTVD\tAzimuth\tMD\tInc\nHG-7\t29\t200\t30\t4") == [(30, 4, 200)]
  expect rows_in("#,MD,Dev,Azi\n1,30,4,200\n#,a note") == [(30, 4, 200)]
}

test "decimal commas are read, but a distance that could be thousands is refused" {
  expect rows_in("30,5;1,250;45,0") == [(30.5, 1.25, 45)]
  expect faults_in("1,250\t3\t45") == [(1, :ambiguous("1,250"))]
}

test "only a vertical row may leave out its direction" {
  expect rows_in("0,0\n30,0,-") == [(0, 0, 0), (30, 0, 0)]
  expect faults_in("30,2") == [(1, :missing(:direction))]
}

test "every bad row is named, in the order of the lines" {
  expect faults_in("O 0 0\n30\n-5 0 0\n60 181 0\n90 5 360.1\n1e300 0 0\nend") == [
    (1, :not_a_number(:distance, "O")),
    (2, :missing(:tilt)),
    (3, :out_of_range(:distance, "-5")),
    (4, :out_of_range(:tilt, "181")),
    (5, :out_of_range(:direction, "360.1")),
    (6, :out_of_range(:distance, "1e300")),
    (7, :not_a_number(:distance, "end")),
  ]
}

test "the survey stops above the first problem, of either kind" {
  expect rows_in("0 0 0\n30 x 0\n60 0 0") == [(0, 0, 0)]
  text = "0 0 0\n60 0 0\n30 0 0\n90 x 0\n20 0 0"
  expect rows_in(text) == [(0, 0, 0), (60, 0, 0)]
  expect faults_in(text).map(fault => fault.0) == [3, 4, 5]
}

test "the lines that are named are just those that don't increase" (distances: List<u8>) {
  sheet = read(distances.map(distance => "{distance} 0 0").join("\n"))
  var offending = List<Int>()
  for i in 1..distances.size {
    if distances[i] <= distances[i - 1] { offending.push(i + 1) }
  }

  expect sheet.problems.map(problem => problem.line) == offending
  kept = (offending.first() else distances.size + 1) - 1
  expect sheet.survey.readings.map(reading => reading.distance)
    == distances[..kept].map(it => Distance(it))
}

test "no text makes the reader panic" (text: Text) { _ = read(text) }

// What can happen to a row on its way from a spreadsheet, a report or a web page.
fn spoil(row: Row, separator: Str) -> Text {
  (distance, tilt, azimuth) = ("{row.0}", "{row.1}", "{row.2}")
  error = each("#N/A", "#REF!", "#VALUE!", "#DIV/0!", "#NAME?", "#NUM!", "#NULL!")
  spoiled: List<List<Text>> = [
    [Text(error), tilt, azimuth],
    [distance, Text(error), Text(error)],
    ["{distance}m", "{tilt}deg", "{azimuth}deg"],
    ["{distance}\u{2009}", "{tilt}\u{2009}", azimuth],
    ["{distance}\u{2009}{tilt}\u{2009}{azimuth}"],
    ["{distance}|{tilt}|{azimuth}"],
    ["O{distance}", tilt, azimuth],
    ["{distance} {tilt} no compass; tool stuck"],
  ]

  spoiled[each(0..spoiled.size)].join(separator)
}

test "a spoiled row is named wherever it is, and the well stops above it" (
  legs: List<Leg>,
  pick: u8,
) {
  set_time_limit(120s)
  rows = rows_of(legs[..min(legs.size, 3)])
  if rows.is_empty() { return }
  (at, separator) = (Int(pick) % rows.size, each("\t", ",", " "))
  var lines = rows.map(row => "{row.0}{separator}{row.1}{separator}{row.2}")
  lines[at] = spoil(rows[at], separator)
  text = lines.join("\n")
  expect faults_in(text).map(fault => fault.0) == [at + 1] and rows_in(text) == rows[..at]
}

test "a title that only begins like one of the three doesn't take its place" {
  expect rows_in("Depth (TVD),Depth (MD),Inc,Azi\n50,100,60,45") == [(100, 60, 45)]
  expect rows_in("Depth,Inc,Azi,Measured temperature\n100,60,45,26") == [(100, 60, 45)]
  expect faults_in("MD,Drift Direction,Drift Angle\n100,45,3")
    == [(1, :unclear_header(:unnamed(:direction)))]
}

fn tie(column: Column, first: Str, second: Str) -> Fault {
  :unclear_header(:tied(Tie { column, first, second }))
}

test "titles are the same whatever their case and brackets, but not if a digit or a unit differs" {
  for header in ["Depth,Inc,Azi,DEPTH", "Depth (m),Inc,Azi,Depth[m]"] {
    expect rows_in("{header}\n30,4,200,29") == [(30, 4, 200)]
  }

  expect faults_in("MD,Inc,Azi1,Azi2\n30,4,200,29") == [(1, tie(:direction, "Azi1", "Azi2"))]
  expect faults_in("MD (m) Inc Azi MD (ft)\n30 4 200 98")
    == [(1, tie(:distance, "MD (m)", "MD (ft)"))]
}

test "later words of a spaced header only tie if each has a cell" {
  expect rows_in("Depth Inc Azi Distance from wellhead\n30 4 200 1") == [(30, 4, 200)]
  expect faults_in("MD Inc Azi Closure Azimuth\n30 4 200 1 199")
    == [(1, tie(:direction, "Azi", "Azimuth"))]
}

test "a line that names only two columns has no ties" {
  expect rows_in("Depth,Inc,Heading,Distance\n30,4,200,1") == [(30, 4, 200)]
}

test "no other header line is blamed for a tie" {
  for other in ["Depth from rig floor, azimuth from grid north", "MD,,Inc,Azi"] {
    expect faults_in("{other}\nMD,Dev,Inc,Azi\n30,1,4,200") == [(2, tie(:tilt, "Dev", "Inc"))]
    expect faults_in("MD,Dev,Inc,Azi\n{other}\n30,1,4,200") == [(1, tie(:tilt, "Dev", "Inc"))]
  }
}
