// How a line is split into titles.
import test_tabs { css }
import ./browsing { drop_file, open_with, table_rows }
import ./pasting {
  Title, expect_refused_header, expect_unswapped, expect_usual_stations, faults_in, is_read_right,
  is_refused_at, one_of_each, plain_rows, read_table, rows_in, rows_under, swapped_rows,
}
import ./sheet

// At gaps, words or separators.

const report_rows = """
  0     0               0     0     0
  100   100             2     45    99.98
  200   100             5     47    199.78
  """

test "titles of several words end at the wide gaps" with test_tabs {
  tab = open_with("MD    Course Length   Inc   Azi   TVD\n{report_rows}")
  expect_usual_stations(tab)
  expect tab.texts(css(".how-read"))
    == ["Line 1 is a header. Distance, tilt and direction are from columns 1, 3 and 4."]

  for header in [
    "Meas. Depth   Inclination   Azimuth",
    "Distance along well   Tilt from vertical   Compass direction",
  ] {
    tab.type("Survey rows", "{header}\n{plain_rows}")
    expect_usual_stations(tab)
  }
}

test "titles that are clearly apart pick their own columns" (drawn: List<Title>) {
  expect is_read_right(read_table(one_of_each(drawn), each("  ", "     ", "\t", ",", "; ")))
}

test "titles with single spaces pick their own columns, or are refused" (drawn: List<Title>) {
  titles = one_of_each(drawn)
  pasted = read_table(titles, " ")
  expect is_read_right(pasted)
    or (is_refused_at(pasted, 1) and titles.any(title => title.text.has(' ')))
}

test "single spaces will do if the three come first, or if there's a title for each cell"
    with test_tabs {
  tab = open_with("MD Inc Azi Vertical Section\n0 0 0 0\n100 2 45 1.7\n200 5 47 7.8")
  expect_usual_stations(tab)
  tab.type("Survey rows", "MD TVD Azi Inc\n0 0 0 0\n100 99.98 45 2\n200 199.78 47 5")
  expect_usual_stations(tab)
}

test "a header whose titles can't be matched with the cells is refused, and no row is blamed"
    with test_tabs {
  tab = open_with("MD Course Length Inc Azi TVD\n{report_rows}")
  expect_refused_header(tab)
  expect tab.has_text(css(".problems li"), "reads as 6 titles, but the first row has 5 cells.")
  expect tab.has_text(css(".problems li"), "two or more spaces between titles")
  expect tab.texts(css(".how-read")) == ["Line 1 is a header. No rows are read until that's fixed."]
  tab.type("Survey rows", "MD m Inc deg Azi deg\n{plain_rows}")
  expect_refused_header(tab)
}

test "titles are counted against the first row, past any comments and other header lines" {
  header = "Well 7\nMD  Course Length  Inc  Azi\nm  m\n# tool 2\n"
  expect rows_in("{header}30 30 4 200\n60 30 5 201 shoe") == [(30, 4, 200), (60, 5, 201)]
  expect faults_in("{header}30 4 200\nx\n20 4 200") == [(2, :unclear_header(:miscounted(5, 3)))]
  expect faults_in(header).is_empty()
}

test "with single spaces, Grid is a title of its own" {
  expect faults_in("MD Inc Grid Azimuth\n30 4 200") == [(1, :unclear_header(:miscounted(4, 3)))]
  expect rows_in("MD  Inc  Grid Azimuth\n30 4 200") == [(30, 4, 200)]
}

test "a title in brackets keeps its own column, unless the first row has no cell for it" {
  for header in ["MD,(TVD),Inc,Azi", "MD  (TVD)  Inc  Azi"] {
    expect rows_in("{header}\n30 29 4 200") == [(30, 4, 200)]
  }

  expect rows_in("MD,(TVD),Inc,Azi\n30,29,4,200,") == [(30, 4, 200)]
  for header in ["MD\t(m)\tInc\tAzi", "MD  (m)  Inc  (deg)  Azi  (deg)"] {
    expect rows_in("{header}\n30 4 200") == [(30, 4, 200)]
  }
}

test "a report's titles may have commas in them" {
  pasted = sheet.read("MD, ft   TVD, ft   Inc, deg   Azi, deg\n30 29 4 200")
  expect pasted.named == Columns { tilt: 2, direction: 3 } and pasted.unit == :feet
}

test "a spaced header isn't overruled because its gaps or its words fall in step by chance" {
  expect rows_in("MD Azi  Inc  Tool\n30 200 4") == [(30, 4, 200)]
  for header in ["MD Grid Azimuth Angle", "MD ft Azi Angle"] {
    expect faults_in("{header}\n30 20 4") == [(1, :unclear_header(:unnamed(:tilt)))]
  }

  expect rows_in("MD Angle Azi Remarks\n30 4 200") == [(30, 4, 200)]
}

test "a second word that's no title gets its header refused for the tilt" with test_tabs {
  set_time_limit(120s)
  tab = open_with("")
  for header in ["MD m Azi Angle", "MD True Azimuth Angle", "MD Closure Azimuth Angle"] {
    tab.type("Survey rows", "{header}\n0 0 0\n300 45 10")
    expect_refused_header(tab)
    expect tab.has_text(css(".problems li"), "It knows none of these titles for the tilt.")
  }
}

test "a megabyte of header lines is read in good time" {
  set_time_limit(60s)
  expect rows_in("{"MD Inc Azi\n".repeat(90_000)}30 4 200") == [(30, 4, 200)]
}

// With a stray tab, comma or semicolon.

test "a spaced header with a stray tab, comma or semicolon is obeyed or refused" with test_tabs {
  set_time_limit(120s)
  tab = open_with("")
  for header in [
    "MD Azi Inc\t",
    "\tMD  Azi  Inc",
    "MD Azi Inc Tool, run",
    "MD (m; RKB)   Azi   Inc",
  ] {
    drop_file(tab, "{header}\n{swapped_rows}")
    expect_unswapped(tab, 4)
  }

  drop_file(tab, "MD, m Azi, deg Inc, deg\n{swapped_rows}")
  expect_refused_header(tab)
  expect tab.has_text(css(".problems li"), "Separate all of its titles in the same way.")
}

test "a stray is passed over at either end of a spaced header, or if the three come first" {
  expect rows_in("\tMD TVD Azi Inc,\n30 29 200 4") == [(30, 4, 200)]
  for header in ["MD Azi\tInc", "# MD Azi Inc\t", "MD Azi Inc,,", "MD,Azi,Inc\t"] {
    expect rows_in("{header}\n30,200,4") == [(30, 4, 200)]
  }

  for header in ["MD TVD\tAzi\tInc", "Depth, inclination and azimuth", "# MD TVD; Azi Inc"] {
    expect faults_in("{header}\n30 29 200 4") == [(1, :unclear_header(:mixed))]
  }
}

test "a header with a stray has to agree with the other header lines" {
  expect faults_in("MD Azi Inc\t\nMD Inc Azi\n30 20 4") == [(1, :unclear_header(:contradicts(2)))]
}

test "a spaced header is refused where its strays make titles of the right number by chance" {
  for text in [
    "Grid\tAzimuth  Angle\u{2003}Measured Depth\n200 4 30",
    "Distance, along well, Grid Azimuth Angle\n30 20 4",
    "MD  Azi\tInc  Note\t\n30 20 4",
    "Closure Direction TVD Inc MD\u{2003}Azi\n199 29 4 30 200",
  ] {
    expect rows_in(text).is_empty() and faults_in(text).map(fault => fault.0) == [1]
  }
}

// If the tilt's title isn't known, the header only speaks for the other two columns.
fn is_obeyed_or_refused(header: Str, titles: [Title], is_tilt_known: Bool) -> Bool {
  pasted = sheet.read("{header}\n{rows_under(titles, " ")}")
  if is_refused_at(pasted, 1) { return true }

  // Two strays can make a header of plainly three cells, under which a fourth number is named.
  at = pasted.named else Columns {}
  pasted.problems.all(problem => problem.fault == :extra_number(3) and titles.size > 3)
    and titles[at.distance].holds == :distance
    and (titles[at.tilt].holds == :tilt or not is_tilt_known)
    and titles[at.direction].holds == :direction
}

table Stray | text: Str {
  tab       | "\t"
  comma     | ","
  semicolon | ";"
  listed    | ", "
  em_space  | "\u{2003}"
}

// It goes at either end of the line, or in place of one of the spaces or gaps.
data Slip { stray: Stray, place: u8 }

test "a spaced header is obeyed or refused, wherever it has a stray separator or two" (
  drawn: List<Title>,
  slip: Slip,
  second: Slip?,
) {
  set_time_limit(120s)

  // With one title unknown, the header still names two columns.
  (titles, gap, is_known) = (one_of_each(drawn), each(" ", "  "), each(true, false))
  var pieces: List<Text> = [""]
  for title in titles {
    text = if title.holds == :tilt and not is_known { "Angle" } else { title.text }
    for word in text.words() { pieces += [Text(word), " "] }
    pieces[pieces.size - 1] = gap
  }

  pieces[pieces.size - 1] = ""
  for it in [slip, second else slip] {
    pieces[Int(it.place) % (pieces.size / 2 + 1) * 2] = it.stray.text
  }

  expect is_obeyed_or_refused(pieces.join(""), titles, is_known)
}

test "three titles are obeyed or refused, in any order and whichever of their gaps are wide" {
  set_time_limit(120s)
  usual = [Title.md, :inc, :azi]
  titles = one_of_each([usual[each(0..3)], usual[each(0..3)]])

  // The rows have no cells for the last titles, as with remarks.
  var header = ""
  for text in titles.map(title => title.text) + List.filled(each(0..3), "Note") {
    header.add("{text}{each(" ", "  ", "\t")}")
  }

  expect is_obeyed_or_refused(header, titles, true)
}

test "a caption's commas, or those between titles that aren't known, aren't strays" {
  for header in [
    "Depth from rig floor, tilt and azimuth by gyro\nMD,Inc,Azi",
    "Depth, tilt and direction",
    "Hole Depth,Hole Inclination,Hole Azimuth",
    "Meas. Depth\tInclination\tAzimuth",
  ] {
    expect rows_in("{header}\n{each("30,4,200", "30 4 200")}") == [(30, 4, 200)]
  }

  expect rows_in("MD | Azi | Inc\n30 | 200 | 4") == [(30, 4, 200)]
  expect rows_in("MD,Angle,Heading,Closure Azimuth\n30,4,200,199") == [(30, 4, 200)]
}

test "a caption with a comma is refused, until there's a full header beside it" with test_tabs {
  set_time_limit(120s)
  (caption, rows) = ("Depth from rig floor, tilt from vertical", "0 0 0\n300 10 45")
  tab = open_with("{caption}\n{rows}")
  expect_refused_header(tab)
  expect tab.has_text(css(".problems li"), "It knows none of these titles for the direction.")
  tab.type("Survey rows", "{caption}\nMD Inc Azi\n{rows}")
  expect tab.texts(css(".problems li")) == []
  expect table_rows(tab).last() == "4 | 300.00 | 10.00 | 45.00 | 298.48 | 26.11 | 1.00"
}

test "a caption with a comma is still one over a table with a column for each of its words" {
  caption = "Depth from rig floor, azimuth from grid north"
  expect rows_in("{caption}\nMD,Inc,Azi,TVD,N,E,VS,DLS\n30,4,200,29,1,1,1,1") == [(30, 4, 200)]
}

// Behind a #.

test "a header behind a # is obeyed" with test_tabs {
  tab = open_with("# MD TVD Inc Azi\n0 0 0 0\n60 59.99 2 45\n120 119.87 5 47")
  expect table_rows(tab).last() == "4 | 120.00 | 5.00 | 47.00 | 119.87 | 4.71 | 1.50"
  expect tab.texts(css(".how-read"))
    == ["Line 1 is a header. Distance, tilt and direction are from columns 1, 3 and 4."]
  tab.type("Survey rows", "#MD,AZI,INC\n0,0,0\n100,45,2\n200,47,5")
  expect_usual_stations(tab)
  expect tab.has_text(css(".how-read"), "Line 1 is a header.")
}

test "a header behind a # takes its place among the other header lines, with its unit" {
  pasted = sheet.read("# Well 7\n## MD (ft)  Azi  Inc\nft  deg  deg\n30 200 4")
  expect pasted.headers == [2, 3] and pasted.named == Columns { tilt: 2, direction: 1 }
  expect pasted.unit == :feet
  expect rows_in("\t#MD\tAzi\tInc\t\n\t30\t200\t4\t") == [(30, 4, 200)]
  expect rows_in("# \"MD, m\",Azi,Inc\n30,200,4") == [(30, 4, 200)]
}

test "a header behind a # has to agree with the other header lines" {
  for other in ["# MD Inc Azi", "MD Inc Heading"] {
    expect faults_in("{other}\n# MD Azi Inc\n30 20 4") == [(1, :unclear_header(:contradicts(2)))]
  }
}

test "a header with a title for each cell is read, or refused, just the same behind a #" (
  drawn: List<Title>,
  extra: Title?,
) {
  set_time_limit(120s)

  // The extra title may tie with one of the others.
  var titles = one_of_each(drawn)
  if extra is some(title) { titles.push(title) }
  (opening, separator) = (each("#", "# ", " ##  "), each("  ", "\t", ",", "; "))
  table =
    "{titles.map(title => title.text).join(separator)}\n# gyro\n{rows_under(titles, separator)}"
  expect sheet.read("Well 7\n{opening}{table}") == sheet.read("Well 7\n{table}")
}

test "a comment stays one beside a full header, or if it hasn't a title for each cell"
    with test_tabs {
  tab = open_with("# MD Azi Inc\nMD Inc Azi\n{plain_rows}")
  expect_usual_stations(tab, first: 3)
  expect tab.has_text(css(".how-read"), "Line 2 is a header.")
  tab.type("Survey rows", "# checked the direction and tilt at each depth\n{plain_rows}")
  expect_usual_stations(tab)
  expect tab.texts(css(".how-read"))
    == ["Distance, tilt and direction are from the first three columns."]
}

test "a comment isn't a header if it names two columns, or isn't above a first row" {
  for text in ["# MD Azi Angle\n30 4 20", "30 4 20\n# MD Azi Inc", "# MD Azi Inc"] {
    expect sheet.read(text).headers.is_empty() and faults_in(text).is_empty()
  }
}

test "a comment doesn't stand in for a header that's refused" {
  pasted = sheet.read("# MD Inc Azi\nMD m Inc deg Azi deg\n30 4 200")
  expect pasted.headers == [2] and pasted.problems.map(problem => problem.line) == [2]
}
