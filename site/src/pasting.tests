// Helpers for the tests of reading a pasted text.
import test_tabs { BrowserTab, css }
import ./browsing { table_rows }
import ./columns { Column }
import ./helpers { Row }
import ./sheet { Fault, Sheet }

pub fn rows_in(text: Str) -> List<Row> {
  sheet.read(text).survey.readings.map(reading => (reading.distance, reading.tilt, reading.azimuth))
}

pub fn faults_in(text: Str) -> List<(Int, Fault)> {
  sheet.read(text).problems.map(problem => (problem.line, problem.fault))
}

// `holds` is what the column under the title really has.
pub table Title  | text: Str             | holds: Column? {
  md             | "MD"                  | :distance
  md_in_metres   | "MD (m)"              | :distance
  measured_depth | "Measured Depth"      | :distance
  along          | "Distance along well" | :distance
  inc            | "Inc"                 | :tilt
  inc_in_degrees | "Inc deg"             | :tilt
  from_vertical  | "Tilt from vertical"  | :tilt
  azi            | "Azi"                 | :direction
  from_north     | "Bearing from north"  | :direction
  grid           | "Grid Azimuth"        | :direction
  true_north     | "True Dir (deg)"      | :direction
  tvd            | "TVD"                 | none
  course         | "Course Length"       | none
  true_depth     | "True Vertical Depth" | none
  closure        | "Closure Direction"   | none
}

// Keeps one title for each of the three columns, and adds any that's lacking.
pub fn one_of_each(drawn: [Title]) -> List<Title> {
  var titles = List<Title>()
  for title in drawn[..min(drawn.size, 6)] + [Title.md, :inc, :azi] {
    if title.holds is none or titles.all(other => other.holds != title.holds) { titles.push(title) }
  }

  titles
}

// Every cell would pass for any of the three, so a wrong column gives a wrong well and no error.
pub const written: List<Row> = [(10, 2, 45), (20, 5, 47)]

pub fn rows_under(titles: [Title], separator: Str) -> Text {
  written
    .map(
      row => titles
        .map(title => match title.holds {
          some(:distance) => "{row.0}"
          some(:tilt) => "{row.1}"
          some(:direction) => "{row.2}"
          none => "{row.0 + 1}"
        })
        .join(separator)
    )
    .join("\n")
}

pub fn read_table(titles: [Title], separator: Str) -> Sheet {
  sheet.read("{titles.map(title => title.text).join(separator)}\n{rows_under(titles, separator)}")
}

pub fn is_read_right(pasted: Sheet) -> Bool {
  pasted.problems.is_empty()
    and pasted.survey.readings.map(it => (it.distance, it.tilt, it.azimuth)) == written
}

pub fn is_refused_at(pasted: Sheet, line: Int) -> Bool {
  pasted.survey.readings.is_empty() and pasted.problems.map(problem => problem.line) == [line]
}

pub const tabbed_rows = "0\t0\t0\t0\n60\t59.99\t2\t45\n120\t119.87\t5\t47"
pub const plain_rows = "0 0 0\n100 2 45\n200 5 47"

// Every survey here that's read has these stations, on the lines from `first` on.
pub fn expect_usual_stations(tab: BrowserTab, first: Int = 2) {
  expect tab.texts(css(".problems li")) == []
  expect table_rows(tab) == [
    "{first} | 0.00 | 0.00 | 0.00 | 0.00 | 0.00 | 0.00",
    "{first + 1} | 100.00 | 2.00 | 45.00 | 99.98 | 1.75 | 0.60",
    "{first + 2} | 200.00 | 5.00 | 47.00 | 199.78 | 7.85 | 0.90",
  ]
}

pub fn expect_refused_header(tab: BrowserTab) {
  expect tab.texts(css(".problems li button")) == ["Line 1"]
  expect tab.has_text(css(".problems li"), "The page can't tell which column is which")
  expect tab.is_visible("No path yet") and tab.is_disabled("Download")
}

// A tilt of 10° and then 20°, towards 45°, whose rows are written with the direction first.
pub const swapped_rows = "0 0 0\n1000 45 10\n2000 45 20"

pub fn expect_unswapped(tab: BrowserTab, last_line: Int) {
  expect tab.texts(css(".problems li")) == []
  expect table_rows(tab).last()
    == "{last_line} | 2,000.00 | 20.00 | 45.00 | 1,959.63 | 345.54 | 0.30"
}
