// Which header line is obeyed, and when a header is refused instead.
import test_tabs { css }
import ./browsing { open_with, table_rows }
import ./pasting {
  expect_refused_header, expect_usual_stations, faults_in, plain_rows, rows_in, tabbed_rows,
}
import ./sheet

test "a header that names two columns is refused if the first three would overrule it"
    with test_tabs {
  tab = open_with("MD\tTVD\tInclination\tHeading\n{tabbed_rows}")
  expect_refused_header(tab)
  expect tab.has_text(
    css(".problems li"),
    "for the direction. Change that column's title to “Azi”. If this line isn't a header, put a # before it.",
  )
  tab.type("Survey rows", "MD\tInclination\tHeading\n{plain_rows}")
  expect_usual_stations(tab)
  expect tab.has_text(css(".how-read"), "The page can't tell the columns from that")
}

test "a refusal says which column has no known title" {
  for (header, column) in [
    ("Teufe,Azi,Inc", Column.distance),
    ("MD,Azi,Angle", :tilt),
    ("#,MD,Inc,Heading", :direction),
    ("MD,TVD,Inc,True Depth", :direction),
  ] {
    expect faults_in("{header}\n30,4,200,29\nx") == [(1, :unclear_header(:unnamed(column)))]
  }
}

test "a header that isn't understood is pointed out" with test_tabs {
  tab = open_with("Teufe;Neigung;Richtung\n30;1,5;45")
  expect tab.has_text(css(".how-read"), "The page can't tell the columns from that")
  expect table_rows(tab) == ["2 | 30.00 | 1.50 | 45.00 | 30.00 | 0.39 | 1.50"]
}

test "without a header, columns after the third are ignored" {
  expect rows_in("0 0 0 0 0\n30 4 200 29.9 1.0") == [(0, 0, 0), (30, 4, 200)]
}

test "a header line that disagrees with another is refused" with test_tabs {
  tab = open_with("MD,Azi,Inc\nMD,Inc,Azi\n{plain_rows}")
  expect_refused_header(tab)
  expect tab.has_text(css(".problems li"), "This header disagrees with line 2.")
}

test "a caption or a comment that mentions two columns doesn't count against the header" {
  caption = "Depth from rig floor, azimuth from grid north"
  expect rows_in("{caption}\nMD,Inc,Azi\n30,4,200\n#,depth and,azimuth redone\n60,5,201")
    == [(30, 4, 200), (60, 5, 201)]
}

// A header line of five titles, in which each of the three columns is named once, or not at all.
data Naming { distance: Place?, tilt: Place?, direction: Place?, has_row_numbers: Bool }
type Place = Int where 0 <= it < 5

// A column gives way to an earlier one that was drawn in the same place.
fn Naming.places(self) -> List<(Column, Place)> {
  var places = List<(Column, Place)>()
  for (column, drawn) in [
    (Column.distance, @distance),
    (Column.tilt, @tilt),
    (Column.direction, @direction),
  ] {
    if drawn is some(at) and places.all(other => other.1 != at) { places.push((column, at)) }
  }

  places
}

fn Naming.text(self, separator: Str) -> Text {
  var titles: List<Text> = ["No.", "Heading", "Hole Angle", "TVD", "Temp"]
  if @has_row_numbers and not separator.is_blank() { titles[0] = "#" }
  for (column, at) in @places() { titles[at] = column.name }
  titles.join(separator)
}

test "every header line that names two columns is obeyed, or the header is refused" (
  upper: Naming,
  lower: Naming,
) {
  separator = each(",", "\t", "  ")

  // Each cell is its own position, so a reading shows where it was taken from.
  row = ["0", "1", "2", "3", "4"].join(separator)
  pasted = sheet.read("{upper.text(separator)}\n{lower.text(separator)}\n{row}")
  naming = [upper, lower].filter(line => line.places().size >= 2)
  if pasted.survey.readings.first() is some(reading) {
    taken = [F64(reading.distance), F64(reading.tilt), F64(reading.azimuth)]
    expect naming.all(line => line.places().all(((column, at)) => taken[Int(column)] == F64(at)))
  } else {
    expect not pasted.problems.is_empty() and pasted.problems.all(problem => problem.line <= 2)

    // There's no call to refuse a header that has everything in its usual place.
    expect naming.any(line => line.places().any(((column, at)) => at != Int(column)))
  }
}
