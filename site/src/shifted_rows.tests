// Rows whose cells may be in the wrong columns, which sheet.stet has to name.
import test_tabs { css }
import ./browsing { drop_file, open_with, table_rows }
import ./cells
import ./pasting { Title, expect_usual_stations, faults_in, is_read_right, one_of_each, rows_under }
import ./sheet

// Short rows, which a blank cell has shifted.

fn report_with(line: Str) -> Text {
  "MD   Course  Inc  Azi  TVD\n0    0       0    0    0\n{line}\n200  100     5    47   199.78"
}

test "a row that a blank cell has shifted is named, until there's a - in the cell" with test_tabs {
  tab = open_with(report_with("100          2    45   99.98"))
  expect tab.texts(css(".problems li button")) == ["Line 3"]
  expect tab.has_text(css(".problems li"), "the first row, on line 2")
  expect tab.has_text(css(".problems li"), "Put - in each empty cell.")
  expect table_rows(tab) == ["2 | 0.00 | 0.00 | 0.00 | 0.00 | 0.00 | 0.00"]
  expect tab.is_disabled("Download")
  for mended in ["100 - 2 45 99.98", "100 - 2 45 -"] {
    tab.type("Survey rows", report_with(mended))
    expect_usual_stations(tab)
  }

  tab.type("Survey rows", "0 0 0 0\n100 45 99.98\n200 5 47 199.78")
  expect tab.texts(css(".problems li button")) == ["Line 2"]
}

test "a row isn't short for lacking a remark, for being longer than the first, or between commas"
    with test_tabs {
  tab = open_with("0 0 0 run 2\n100 2 45 lost mud\n200 5 47")
  expect_usual_stations(tab, first: 1)
  for survey in [
    "MD Inc Azi TVD DLS\n0 0 0 0\n100 2 45 99.98 0.6\n200 5 47 199.78 0.9",
    "MD,Inc,Azi,TVD\n0,0,0,0\n100,2,45\n200,5,47,199.78",
  ] {
    tab.type("Survey rows", survey)
    expect_usual_stations(tab)
  }
}

test "a spaced row with any cell left blank is named, if a column follows the three" (
  drawn: List<Title>,
  pick: u8,
) {
  titles = one_of_each(drawn) + [Title.tvd]
  (separator, remark) = (each(" ", "   "), each("", " run 2", " lost mud, 40 m3"))
  whole = "{titles.map(title => title.text).join("  ")}\n{rows_under(titles, separator)}"
  var row = titles.map(_ => Text("30"))
  expect sheet.read("{whole}\n{row.join(separator)}{remark}").survey.readings.size == 3

  row[Int(pick) % row.size] = ""
  pasted = sheet.read("{whole}\n{row.join(separator)}{remark}")
  expect pasted.problems.map(problem => problem.line) == [4] and pasted.survey.readings.size == 2
}

// Long rows, which a cell of two words has shifted.

test "a row that a cell of two words has shifted is named, until they're joined" with test_tabs {
  set_time_limit(120s)
  survey = "MD  Tool  Inc  Azi  TVD\n0  Gyro  0  0  0\n1000  Gyro 2  30  45  954.9"
  tab = open_with(survey)
  expect tab.texts(css(".problems li")) == [
    "Line 3 This row has more numbers than the first row, on line 2. If a cell has two words, join them, or separate the cells with tabs or commas.",
  ]
  expect tab.is_disabled("Download")
  drop_file(tab, survey.replace("Gyro 2", "Gyro2"))
  expect table_rows(tab).last() == "3 | 1,000.00 | 30.00 | 45.00 | 954.93 | 255.87 | 0.90"
  drop_file(
    tab,
    "MD  Tool  CL  Inc  Azi\n0  MWD  0  0  0\n30  MWD  30  2  45\n60  Drop gyro  30  4  45",
  )
  expect tab.texts(css(".problems li button")) == ["Line 4"]
  for good in [
    "MD Inc Azi TVD DLS\n0 0 0 0\n1000 30 45 954.9 0.9",
    "MD Tool Inc Azi\n0 Gyro 0 0\n1000 Gyro 30 45 run 2",
  ] {
    drop_file(tab, good)
    expect tab.texts(css(".problems li")) == [] and table_rows(tab).size == 2
  }
}

test "a spaced row with a cell of several words is read right or named" (
  drawn: List<Title>,
  pick: u8,
) {
  set_time_limit(120s)
  var titles = one_of_each(drawn)
  at = Int(pick) % (titles.size + 1)
  titles.insert(at, :tvd)
  (separator, cell) = (each(" ", "   "), each("Gyro 2", "Drop gyro", "2 7", "Drop gyro 2", "1 - 2"))
  rows = rows_under(titles, separator).lines().map(line => Text(line))
  var last = cells.split(rows[1])
  last[at] = cell
  header = titles.map(title => title.text).join("  ")
  pasted = sheet.read("{header}\n{rows[0]}\n{last.join(separator)}")
  expect is_read_right(pasted)
    or (pasted.problems.map(problem => problem.line) == [3] and pasted.survey.readings.size == 1)
}

// Numbers that a comma or a space has cut in two.

test "a number that's cut in two isn't read as two columns" {
  expect faults_in("0,0,0\n30,1,5,45\n60,2,45,casing shoe") == [(2, :extra_number(3))]
  expect faults_in("Measured Depth  Inc  Azi\n0 0 0\n30 1 5 45") == [(3, :extra_number(3))]
}

test "a number that's cut in two is named under a header with units, or with more columns" {
  expect faults_in("MD (m) Inc (deg) Azi (deg)\n0 0 0\n30 1 5 45") == [(3, :extra_number(3))]
  expect faults_in("MD,Inc,Azi,TVD\n0,0,0,0\n30,1,5,45,29.9") == [(3, :extra_number(4))]
}

test "a number that a comma has cut in the first row is named" with test_tabs {
  survey = "MD,Inc,Azi,TVD\n30,1,5,45,29.9\n60,2,45,59.9"
  tab = open_with(survey)
  expect tab.texts(css(".problems li button")) == ["Line 2"] and table_rows(tab).is_empty()
  expect tab.has_text(css(".problems li"), "There's a number after the table's 4 columns.")
  tab.type("Survey rows", survey.replace("1,5", "1.5"))
  expect table_rows(tab).size == 2
  expect table_rows(tab)[0] == "2 | 30.00 | 1.50 | 45.00 | 30.00 | 0.39 | 1.50"
}

test "a number in a remark, or in a column that the first row has too, isn't one that was cut" {
  expect faults_in("MD Inc Azi Remarks\n0 0 0\n30 1 45 run 2").is_empty()
  expect faults_in("MD Inc Azi TVD\n0,0,0,0,0\n30,1,45,29.9,0.3").is_empty()
  expect faults_in("MD;Inc;Azi;TVD\n0;0;0;0;0\n30;1;45;29.9;0.3").is_empty()
  expect faults_in("MD,Inc,Azi,TVD\n0 0 0 0 0\n30 1 45 29.9 0.3").is_empty()
}

test "in a CSV, a number just beyond the header is named, and so is one just beyond the first row" {
  expect faults_in("MD,Inc,Azi,TVD\n0,0,0,0,0\n30,1,45,29.9,0.3")
    == [(2, :extra_number(4)), (3, :extra_number(4))]
  expect faults_in("MD,Inc,Azi,Tool\n0,0,0,gyro,run,1\n30,1,5,45,gyro,run,2")
    == [(3, :extra_number(6))]
}

test "a row with one of its numbers cut in two is named" (drawn: List<Title>, pick: u8) {
  separator = each(",", " ", "   ")

  // A remark after the spaces of a wider table may have a number of its own.
  titles = one_of_each(drawn).filter(title => separator == "," or title.holds is not none)

  // With single spaces "Inc deg" is two titles, and the row that's cut has a cell for each.
  is_split = titles.any(it => it.text.has(' ') and it is not :md_in_metres | :measured_depth)
  if separator == " " and is_split { return }

  whole = "{titles.map(title => title.text).join(separator)}\n{rows_under(titles, separator)}"
  expect is_read_right(sheet.read(whole))

  var row = titles.map(_ => Text("30"))
  row[Int(pick) % row.size] = "30{separator}5"
  expect sheet.read("{whole}\n{row.join(separator)}").problems.map(problem => problem.line) == [4]
}

test "between commas, just the rows with a cut number are named, whichever they are" (
  drawn: List<Title>,
  cuts: List<u8?>,
) {
  (titles, remark) = (one_of_each(drawn), each("", ",", ",tie-in"))
  var lines: List<Text> = [titles.map(title => title.text).join(",")], cut_lines = List<Int>()
  for at, cut in cuts[..min(cuts.size, 4)] {
    var row = titles.map(_ => "{at + 1}")
    if cut is some(pick) {
      row[Int(pick) % row.size].add(",5")
      cut_lines.push(at + 2)
    }

    lines.push("{row.join(",")}{remark}")
  }

  expect sheet.read(lines.join("\n")).problems.map(problem => problem.line) == cut_lines
}
