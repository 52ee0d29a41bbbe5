// How a row is split into cells, whatever its separators, remarks and spaces.
import test_tabs
import ./browsing { drop_file, open_with }
import ./helpers { Leg, Row, rows_of }
import ./pasting {
  Title, expect_unswapped, faults_in, is_read_right, one_of_each, rows_in, rows_under, swapped_rows,
}
import ./sheet

test "rows read back the same, whatever separates their cells and ends their lines" (
  legs: List<Leg>,
) {
  (separator, ending) = (each("\t", ",", ", ", ";", " ", "   "), each("\n", "\r\n"))
  rows = rows_of(legs)
  text = rows.map(row => "{row.0}{separator}{row.1}{separator}{row.2}").join(ending)
  expect rows_in(text) == rows and faults_in(text).is_empty()
}

test "a comma or a semicolon in a remark doesn't lose its row" {
  both: List<Row> = [(0, 15, 45), (300, 15, 45)]
  expect rows_in("0 15 45 tie-in, gyro\n300 15 45") == both
  expect rows_in("MD,Inc,Azi,Note\n0,15,45,\"tie-in; gyro\"\n300,15,45,") == both
  expect rows_in("0 15 45\t\n300 15 45") == both
  expect rows_in("900 3 45\n1,250.5 3 45 shoe") == [(900, 3, 45), (1250.5, 3, 45)]
}

type Remark = Int where 0 <= it < 8

const remarks = [
  "", "shoe", "tie-in, gyro", "tie-in; gyro", "lost\tmud", "\t", "run 2, 9\" bit", "a; b, c",
]

test "rows read back the same, whatever remarks follow their numbers" (drawn: List<(Leg, Remark)>) {
  separator = each("\t", ",", ", ", ";", " ", "   ")
  rows = rows_of(drawn.map(it => it.0))
  lines = List.filled_by(rows.size, at => {
    (distance, tilt, azimuth) = rows[at]
    ["{distance}", "{tilt}", "{azimuth}", "{remarks[drawn[at].1]}"].join(separator)
  })

  text = lines.join("\n")
  expect rows_in(text) == rows and faults_in(text).is_empty()
}

test "a - may fill a cell between decimal commas, and a range in a CSV is still one cell" {
  expect rows_in("MD Course Inc Azi TVD\n0 0 0 0 0\n100,0 - 2 45 99,0") == [(0, 0, 0), (100, 2, 45)]
  for row in ["0 - 30,30,2,45", "0 - 30, 30, 2, 45", "0 - 30 , 30 , 2 , 45", "0 - 30 m,30,2,45"] {
    expect rows_in("Interval,MD,Inc,Azi\n{row}") == [(30, 2, 45)]
  }
}

type Spelling = whole | with_comma | dash_if_unused

test "a spaced row reads the same with any mix of decimal commas and dashes" (
  drawn: List<Title>,
  spellings: List<Spelling>,
) {
  titles = one_of_each(drawn) + [Title.tvd]
  rows = rows_under(titles, " ")
  var last = split(rows.lines()[1]).map(cell => cell.without_trailing_zeros())
  for at, spelling in spellings[..min(spellings.size, titles.size)] {
    if spelling == :with_comma { last[at].add(",0") }
    if spelling == :dash_if_unused and titles[at].holds is none { last[at] = "-" }
  }

  header = titles.map(title => title.text).join("  ")
  expect is_read_right(sheet.read("{header}\n{rows.lines()[0]}\n{last.join(" ")}"))
}

test "a no-break space is a space, in the header and in the rows" with test_tabs {
  tab = open_with("")
  for (in_header, in_rows) in [("\u{a0}", " "), (" ", "\u{a0}"), ("\u{a0}", "\u{a0}")] {
    drop_file(tab, "{"MD Azi Inc".replace(" ", in_header)}\n{swapped_rows.replace(" ", in_rows)}")
    expect_unswapped(tab, 4)
  }
}

test "a no-break space between the thousands doesn't get a distance misread" {
  expect faults_in("1\u{a0}250\t30\t45") == [(1, :bad_number(:distance, :not_a_number("1 250")))]
  expect faults_in("0 0 0\n1\u{202f}250 30 45") == [(2, :extra_number(3))]
}

table Space | text: Str {
  plain     | " "
  no_break  | "\u{a0}"
  narrow    | "\u{202f}"
  figure    | "\u{2007}"
}

test "a survey reads the same with no-break spaces for any of its spaces" (
  drawn: List<Title>,
  spaces: List<Space>,
) {
  (titles, separator) = (one_of_each(drawn), each(" ", "  ", " , "))
  plain =
    "# gyro\n{titles.map(title => title.text).join(separator)}\n{rows_under(titles, separator)}"
  var mixed = ""
  for at, word in plain.split(' ').list() {
    if at > 0 {
      mixed.add(if spaces.is_empty() { " " } else { spaces[at % spaces.size].text })
    }

    mixed.add(word)
  }

  expect sheet.read(mixed) == sheet.read(plain)
}
