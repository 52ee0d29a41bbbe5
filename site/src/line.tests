// Which lines are rows, headers and comments, and the rule about #.
import test_tabs { css }
import ./browsing { drop_file, open_with, table_rows }
import ./pasting { expect_unswapped, faults_in, rows_in, swapped_rows }
import ./sheet

test "titles, comments and blank lines aren't rows, but they count as lines" {
  pasted = sheet.read("\u{feff}Well 7\nMD (ft),Inc,Azi\n\n0,0,0\n# new tool\n,,\n30,1,45")
  expect pasted.survey.readings.map(reading => reading.line) == [4, 7]
  expect pasted.headers == [1, 2] and pasted.unit == :feet and pasted.problems.is_empty()
}

test "a row that can't be read is named, and isn't taken for a comment or a header" {
  expect faults_in("0\t0\t0\n#N/A\t12\t45\n60\t2\t45")
    == [(2, :bad_number(:distance, :not_a_number("#N/A")))]
  expect faults_in("0m 15deg 45deg\n30 15 45") == [(1, :bad_number(:distance, :not_a_number("0m")))]
  expect faults_in("0\u{2009}15\u{2009}45\n30 15 45").map(fault => fault.0) == [1]
}

test "a spaced line of titles with two numbers among them is named as a row" {
  expect faults_in("MD  Inc  Azi 2  Azi 2\n30 4 200 29")
    == [(1, :bad_number(:distance, :not_a_number("MD")))]
}

fn with_line_4(line: Str) -> Text { "MD,Inc,Azi\n0,0,0\n300,10,45\n{line}\n900,20,45" }

test "a # opens a comment before a space, a digit or nothing, and above the rows before words"
    with test_tabs {
  set_time_limit(120s)
  tab = open_with("")
  for line in ["#600,30,45", "# 600,30,45", "# tool changed", "#"] {
    drop_file(tab, with_line_4(line))
    expect tab.texts(css(".problems li")) == [] and table_rows(tab)[2].contains(" | 877.30 | ")
  }

  drop_file(tab, "#Well 7\n#=====\n#MD Azi Inc\n{swapped_rows}")
  expect_unswapped(tab, 6)
}

test "a row that begins with # is named, unless that opens a comment" with test_tabs {
  set_time_limit(120s)
  tab = open_with("")
  errors = ["#SPILL!", "#NV", "#WERT!", "#¡REF!", "######"].map(error => "{error},30,45")
  for line in errors + [Text("#NV,#NV,#NV"), "#tool changed"] {
    drop_file(tab, with_line_4(line))
    expect tab.texts(css(".problems li")) == [
      "Line 4 This line begins with #, as a spreadsheet's errors do. If it's a comment, put a space after the #.",
    ]
    expect table_rows(tab).size == 2 and tab.is_disabled("Download")
  }

  drop_file(tab, "MD,Inc,Azi\n#CALC!,0,0\n300,10,45")
  expect tab.texts(css(".problems li button")) == ["Line 2"]
  drop_file(tab, "Tool,MD,Inc,Azi\nKB,0,0,0\n#MWD,300,10,45")
  expect tab.texts(css(".problems li button")) == ["Line 3"] and table_rows(tab).size == 1
}

test "a bare # is only a comment above the rows, and with fewer than two numbers" with test_tabs {
  set_time_limit(120s)
  survey = "MD,Inc,Azi\n0,0,0\n300,10,45"
  tab = open_with("#--------\n{survey}")
  expect tab.texts(css(".problems li")) == []
  expect tab.has_text(css(".how-read"), "Line 2 is a header.")

  tab.type("Survey rows", "{survey}\n#--------")
  expect tab.texts(css(".problems li button")) == ["Line 4"] and tab.is_disabled("Download")
  expect table_rows(tab).last() == "3 | 300.00 | 10.00 | 45.00 | 298.48 | 26.11 | 1.00"

  tab.type("Survey rows", "#Wellhead 318123.4 374123.1\n{survey}")
  expect tab.texts(css(".problems li button")) == ["Line 1"] and tab.is_visible("No path yet")
  tab.type("Survey rows", "# Wellhead 318123.4 374123.1\n{survey}")
  expect tab.texts(css(".problems li")) == [] and table_rows(tab).size == 2
}

test "whatever follows a row's opening #, it's named unless that opens a comment" (
  error: Text,
  pick: u8,
) {
  rest = error.replace("\n", "").replace("\r", "").replace("\"", "")
  opening = rest.chars.first() else return
  if opening.is_space() or opening is ',' | ';' | '0'..='9' | '\u{feff}' { return }

  // The cell is the distance, or else one that isn't read.
  (at, separator, is_extra) = (Int(pick) % 3, each("\t", ",", ";", " "), each(true, false))
  var lines: List<List<Text>> = [
    ["MD", "Inc", "Azi"],
    ["0", "0", "0"],
    ["30", "2", "45"],
    ["60", "4", "45"],
  ]
  if is_extra {
    for edit line in lines { line.insert(0, "Tool") }
  }

  lines[at + 1][0] = "#{rest}"
  text = lines.map(line => line.join(separator)).join("\n")
  if is_extra and begins_with_known_error("#{rest}") { return }
  expect faults_in(text).map(fault => fault.0) == [at + 2] and rows_in(text).size == at
}

test "a first row that begins with # is named, whatever separators its remark has" {
  for row in ["#CALC!,0,0,tie-in; gyro", "#CALC! 0 0 tie-in, gyro", "#a;,0,0"] {
    expect faults_in("MD,Inc,Azi\n{row}\n300,10,45") == [(2, :bare_hash)]
  }

  expect faults_in("#KB 1,250.5 ft\n300,10,45").is_empty()
}

test "a caption with two numbers behind a bare # is named, and no other line is blamed for it" {
  for header in ["MD  Tool  Azi  Inc", "#====\n#MD Tool Azi Inc"] {
    expect faults_in("#Well 7 run 2 of 3\n{header}\n30 Gyro 200 4") == [(1, :bare_hash)]
  }
}

test "an error that's known is still read as a cell, and is no comment above the rows" {
  expect rows_in("Tool,MD,Inc,Azi\n#N/A,30,4,200") == [(30, 4, 200)]
  expect sheet.read("#REF!\n30,4,200").headers == [1]
}
