// Surveys are written out from columns whose meaning is known, and have to read back as that.
import ./pasting { Title, is_read_right, is_refused_at, one_of_each, rows_under }
import ./sheet

test "a row with one of its numbers cut in two is named" (drawn: List<Title>, pick: u8) {
  separator = each(",", " ", "   ")

  // A remark after the spaces of a wider table may have a number of its own.
  titles = one_of_each(drawn).filter(title => separator == "," or title.holds is not none)

  // With single spaces "Inc deg" is two titles, and the row that's cut has a cell for each.
  is_split = titles.any(it => it.text.has(' ') and it is not :md_in_metres | :measured_depth)
  if separator == " " and is_split { return }

  whole = "{titles.map(title => title.text).join(separator)}\n{rows_under(titles, separator)}"
  expect is_read_right(sheet.read(whole))

  var row = titles.map(_ => Text("30"))
  row[Int(pick) % row.size] = "30{separator}5"
  expect sheet.read("{whole}\n{row.join(separator)}").problems.map(problem => problem.line) == [4]
}

const look_alikes = [
  "Depth (TVD)", "Depth TVDSS", "Depth true vertical", "Distance from vertical", "Measured Temp",
  "Measured pressure", "Drift Direction", "Tilt azimuth",
]

test "a column whose title says that it holds something else is never read" (
  drawn: List<Title>,
  pick: u8,
) {
  set_time_limit(120s)
  var titles = one_of_each(drawn)
  distance = each("MD", "Depth", "Depth (MD)", "Measured Depth")
  var texts = titles.map(title => if title.holds == :distance { distance } else { title.text })
  at = Int(pick) % (titles.size + 1)
  titles.insert(at, :tvd)
  texts.insert(at, look_alikes[each(0..look_alikes.size)])
  expect is_read_right(sheet.read("{texts.join(",")}\n{rows_under(titles, ",")}"))
}

test "a spaced row with any cell left blank is named, if a column follows the three" (
  drawn: List<Title>,
  pick: u8,
) {
  titles = one_of_each(drawn) + [Title.tvd]
  (separator, remark) = (each(" ", "   "), each("", " run 2", " lost mud, 40 m3"))
  whole = "{titles.map(title => title.text).join("  ")}\n{rows_under(titles, separator)}"
  var row = titles.map(_ => Text("30"))
  expect sheet.read("{whole}\n{row.join(separator)}{remark}").survey.readings.size == 3

  row[Int(pick) % row.size] = ""
  pasted = sheet.read("{whole}\n{row.join(separator)}{remark}")
  expect pasted.problems.map(problem => problem.line) == [4] and pasted.survey.readings.size == 2
}

// Titles that compete for a column. A strong one beats one that isn't.
table Rival  | text: Str            | column: Column | is_strong: Bool {
  md         | "MD"                 | :distance      | true
  measured   | "Measured Depth"     | :distance      | true
  distance   | "Distance from plan" | :distance      | false
  depth      | "Depth"              | :distance      | false
  dept       | "Dept"               | :distance      | false
  inc        | "Inc"                | :tilt          | true
  planned    | "Inc (plan)"         | :tilt          | true
  deviation  | "Deviation"          | :tilt          | true
  azi        | "Azi"                | :direction     | true
  second_azi | "Azi2"               | :direction     | true
  true_north | "True Azimuth"       | :direction     | false
  grid       | "Grid Azimuth"       | :direction     | false
}

test "a column is only read if its title beats every different one for it" (drawn: List<Rival>) {
  var titles: List<Rival> = drawn[..min(drawn.size, 5)]
  for usual in [Rival.depth, :inc, :grid] {
    if titles.all(title => title.column != usual.column) { titles.push(usual) }
  }

  // Each cell is its own position, so a reading shows where it was taken from.
  separator = each(",", "\t", "  ")
  row = List.filled_by(titles.size, at => "{at}").join(separator)
  pasted = sheet.read("{titles.map(title => title.text).join(separator)}\n{row}")
  unbeaten = titles.filter(
    title => title.is_strong
      or not titles.any(other => other.column == title.column and other.is_strong)
  )
  if unbeaten.any(one => unbeaten.any(other => other.column == one.column and other != one)) {
    expect is_refused_at(pasted, 1)
    return
  }

  expect pasted.problems.is_empty()
  reading = pasted.survey.readings[0]
  taken = [F64(reading.distance), F64(reading.tilt), F64(reading.azimuth)]
  expect unbeaten.all(title => taken[Int(title.column)].to_int() == titles.find(title))
}

test "between commas, just the rows with a cut number are named, whichever they are" (
  drawn: List<Title>,
  cuts: List<u8?>,
) {
  (titles, remark) = (one_of_each(drawn), each("", ",", ",tie-in"))
  var lines: List<Text> = [titles.map(title => title.text).join(",")], cut_lines = List<Int>()
  for at, cut in cuts[..min(cuts.size, 4)] {
    var row = titles.map(_ => "{at + 1}")
    if cut is some(pick) {
      row[Int(pick) % row.size].add(",5")
      cut_lines.push(at + 2)
    }

    lines.push("{row.join(",")}{remark}")
  }

  expect sheet.read(lines.join("\n")).problems.map(problem => problem.line) == cut_lines
}

type Spelling = whole | with_comma | dash_if_unused

test "a spaced row reads the same with any mix of decimal commas and dashes" (
  drawn: List<Title>,
  spellings: List<Spelling>,
) {
  titles = one_of_each(drawn) + [Title.tvd]
  rows = rows_under(titles, " ")
  var last = cells.split(rows.lines()[1]).map(cell => cell.without_trailing_zeros())
  for at, spelling in spellings[..min(spellings.size, titles.size)] {
    if spelling == :with_comma { last[at].add(",0") }
    if spelling == :dash_if_unused and titles[at].holds is none { last[at] = "-" }
  }

  header = titles.map(title => title.text).join("  ")
  expect is_read_right(sheet.read("{header}\n{rows.lines()[0]}\n{last.join(" ")}"))
}

table Space | text: Str {
  plain     | " "
  no_break  | "\u{a0}"
  narrow    | "\u{202f}"
  figure    | "\u{2007}"
}

test "a survey reads the same with no-break spaces for any of its spaces" (
  drawn: List<Title>,
  spaces: List<Space>,
) {
  (titles, separator) = (one_of_each(drawn), each(" ", "  ", " , "))
  plain =
    "# gyro\n{titles.map(title => title.text).join(separator)}\n{rows_under(titles, separator)}"
  var mixed = ""
  for at, word in plain.split(' ').list() {
    if at > 0 {
      mixed.add(if spaces.is_empty() { " " } else { spaces[at % spaces.size].text })
    }

    mixed.add(word)
  }

  expect sheet.read(mixed) == sheet.read(plain)
}

test "a spaced row with a cell of several words is read right or named" (
  drawn: List<Title>,
  pick: u8,
) {
  set_time_limit(120s)
  var titles = one_of_each(drawn)
  at = Int(pick) % (titles.size + 1)
  titles.insert(at, :tvd)
  (separator, cell) = (each(" ", "   "), each("Gyro 2", "Drop gyro", "2 7", "Drop gyro 2", "1 - 2"))
  rows = rows_under(titles, separator).lines().map(line => Text(line))
  var last = cells.split(rows[1])
  last[at] = cell
  header = titles.map(title => title.text).join("  ")
  pasted = sheet.read("{header}\n{rows[0]}\n{last.join(separator)}")
  expect is_read_right(pasted)
    or (pasted.problems.map(problem => problem.line) == [3] and pasted.survey.readings.size == 1)
}
