import test_tabs { css }
import ./browsing { drop_file, open_with, table_rows }
import ./pasting {
  expect_refused_header, expect_unswapped, expect_usual_stations, swapped_rows, tabbed_rows,
}

with test_tabs

test "True or Grid may come before the direction, and a direction with neither wins" {
  tab = open_with("MD\tTVD\tInclination\tGrid Azimuth\n{tabbed_rows}")
  expect table_rows(tab).last() == "4 | 120.00 | 5.00 | 47.00 | 119.87 | 4.71 | 1.50"
  tab.type("Survey rows", "MD,True Azimuth,Inclination\n0,0,0\n100,45,2\n200,47,5")
  expect_usual_stations(tab)
  tab.type("Survey rows", "MD,Inc,Grid Azimuth,Azimuth\n0,0,0,0\n100,2,43,45\n200,5,45,47")
  expect_usual_stations(tab)
}

fn report_with(line: Str) -> Text {
  "MD   Course  Inc  Azi  TVD\n0    0       0    0    0\n{line}\n200  100     5    47   199.78"
}

test "a row that a blank cell has shifted is named, until there's a - in the cell" {
  tab = open_with(report_with("100          2    45   99.98"))
  expect tab.texts(css(".problems li button")) == ["Line 3"]
  expect tab.has_text(css(".problems li"), "the first row, on line 2")
  expect tab.has_text(css(".problems li"), "Put - in each empty cell.")
  expect table_rows(tab) == ["2 | 0.00 | 0.00 | 0.00 | 0.00 | 0.00 | 0.00"]
  expect tab.is_disabled("Download")
  for mended in ["100 - 2 45 99.98", "100 - 2 45 -"] {
    tab.type("Survey rows", report_with(mended))
    expect_usual_stations(tab)
  }

  tab.type("Survey rows", "0 0 0 0\n100 45 99.98\n200 5 47 199.78")
  expect tab.texts(css(".problems li button")) == ["Line 2"]
}

test "a row isn't short for lacking a remark, for being longer than the first, or between commas" {
  tab = open_with("0 0 0 run 2\n100 2 45 lost mud\n200 5 47")
  expect_usual_stations(tab, first: 1)
  for survey in [
    "MD Inc Azi TVD DLS\n0 0 0 0\n100 2 45 99.98 0.6\n200 5 47 199.78 0.9",
    "MD,Inc,Azi,TVD\n0,0,0,0\n100,2,45\n200,5,47,199.78",
  ] {
    tab.type("Survey rows", survey)
    expect_usual_stations(tab)
  }
}

const offset_rows = "0,0,0,0\n100,2,45,1.75\n200,5,47,7.85"

test "two titles that tie for a column are refused, until one is retitled" {
  tab = open_with("Depth,Inc,Azi,Distance from wellhead\n{offset_rows}")
  expect_refused_header(tab)
  expect tab.has_text(
    css(".problems li"),
    "“Depth” and “Distance from wellhead” could both be the distance. Change the title of the one you don't want to “Other”.",
  )
  for header in ["Depth,Inc,Azi,Other", "MD,Inc,Azi,Distance from wellhead"] {
    tab.type("Survey rows", "{header}\n{offset_rows}")
    expect_usual_stations(tab)
  }
}

test "titles can tie for the tilt or the direction too" {
  tab = open_with("")
  for header in [
    "MD,Deviation from plan,Inclination,Azimuth",
    "MD,Inc (plan),Azi,Inc",
    "MD,Inc,True Azimuth,Grid Azimuth",
  ] {
    tab.type("Survey rows", "{header}\n{offset_rows}")
    expect_refused_header(tab)
  }
}

test "there's no tie with a better title, the same title, or a word of a later one" {
  set_time_limit(120s)
  tab = open_with(
    "Measured,,,Vertical\nDepth,Inclination,Azimuth,Depth\n0,0,0,0\n100,2,45,99.98\n200,5,47,199.78"
  )
  expect_usual_stations(tab, first: 3)
  for survey in [
    "Distance from plan,MD,Inc,Azi\n0,0,0,0\n0.5,100,2,45\n1.5,200,5,47",
    "MD,Inc,True Azimuth,Grid Azimuth,Azi\n0,0,0,0,0\n100,2,44,43,45\n200,5,46,45,47",
    "MD Inc Azi Closure Azimuth\n0 0 0 0\n100 2 45 45\n200 5 47 46.1",
  ] {
    tab.type("Survey rows", survey)
    expect_usual_stations(tab)
  }
}

test "a number that a comma has cut in the first row is named" {
  survey = "MD,Inc,Azi,TVD\n30,1,5,45,29.9\n60,2,45,59.9"
  tab = open_with(survey)
  expect tab.texts(css(".problems li button")) == ["Line 2"] and table_rows(tab).is_empty()
  expect tab.has_text(css(".problems li"), "There's a number after the table's 4 columns.")
  tab.type("Survey rows", survey.replace("1,5", "1.5"))
  expect table_rows(tab).size == 2
  expect table_rows(tab)[0] == "2 | 30.00 | 1.50 | 45.00 | 30.00 | 0.39 | 1.50"
}

test "a no-break space is a space, in the header and in the rows" {
  tab = open_with("")
  for (in_header, in_rows) in [("\u{a0}", " "), (" ", "\u{a0}"), ("\u{a0}", "\u{a0}")] {
    drop_file(tab, "{"MD Azi Inc".replace(" ", in_header)}\n{swapped_rows.replace(" ", in_rows)}")
    expect_unswapped(tab, 4)
  }
}

test "a row that a cell of two words has shifted is named, until they're joined" {
  set_time_limit(120s)
  survey = "MD  Tool  Inc  Azi  TVD\n0  Gyro  0  0  0\n1000  Gyro 2  30  45  954.9"
  tab = open_with(survey)
  expect tab.texts(css(".problems li")) == [
    "Line 3 This row has more numbers than the first row, on line 2. If a cell has two words, join them, or separate the cells with tabs or commas.",
  ]
  expect tab.is_disabled("Download")
  drop_file(tab, survey.replace("Gyro 2", "Gyro2"))
  expect table_rows(tab).last() == "3 | 1,000.00 | 30.00 | 45.00 | 954.93 | 255.87 | 0.90"
  drop_file(
    tab,
    "MD  Tool  CL  Inc  Azi\n0  MWD  0  0  0\n30  MWD  30  2  45\n60  Drop gyro  30  4  45",
  )
  expect tab.texts(css(".problems li button")) == ["Line 4"]
  for good in [
    "MD Inc Azi TVD DLS\n0 0 0 0\n1000 30 45 954.9 0.9",
    "MD Tool Inc Azi\n0 Gyro 0 0\n1000 Gyro 30 45 run 2",
  ] {
    drop_file(tab, good)
    expect tab.texts(css(".problems li")) == [] and table_rows(tab).size == 2
  }
}
