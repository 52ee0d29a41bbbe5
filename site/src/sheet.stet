// Reads the pasted text, and names each row that can't be used.
import ./cells
import ./columns { Columns, Doubt, Field, Header }
import ./reading { Azimuth, Degrees, Distance, Length, Reading, Tilt }
import ./survey { Backstep, Survey }

pub type Fault =
  | missing(Field)
  | not_a_number(Field, cell: Text)
  | out_of_range(Field, cell: Text)
  | ambiguous(cell: Text)
  | extra_number
  | out_of_order(Backstep)
  | unclear_header(Doubt)

pub data Problem { key line: Int, fault: Fault }

// `survey` has the rows above the first problem, since the well's course is unknown from there on.
// `headers` are the lines above the first row that were taken for titles, and `named` has the
// columns if one of those names all three.
pub data Sheet { survey: Survey, problems: List<Problem>, headers: List<Int>, named: Columns? }

data Line { number: Int, content: Str, row: List<Text> }

pub fn read(text: Str) -> Sheet {
  plain = text.replace("\u{feff}", "")
  var above = List<Line>(), rows = List<Line>()
  for index, content in plain.lines() {
    line = Line { number: index + 1, content, row: cells.split(content) }
    if is_comment(line, rows.is_empty()) or line.row.all(cell => cell.is_empty()) { continue }
    if rows.is_empty() and is_header(line.row) { above.push(line) } else { rows.push(line) }
  }

  first: read Line? = rows.first()
  headers = above.map(line => line.number)
  titled = above.map(line => Header(line.number, line.content, first?.content))
  match columns.lay_out(titled, first?.row.size) {
    :accepted(header) => {
      named = header?.columns()
      width = header?.width else max(first?.row.size else 0, 3)
      (usable, problems) = read_rows(rows, named else Columns {}, width == 3)
      Sheet { survey: usable, problems, headers, named }
    }

    // The rows aren't read at all, so that none is blamed for the header.
    :refused(refusals) => {
      problems = refusals.map(it => Problem { line: it.line, fault: :unclear_header(it.doubt) })
      Sheet { survey: Survey([]), problems, headers, named: none }
    }
  }
}

fn read_rows(rows: [Line], layout: Columns, has_three_columns: Bool) -> (Survey, List<Problem>) {
  var readings = List<Reading>(), problems = List<Problem>()
  for line in rows {
    readings.push(read_row(line.number, line.row, layout, has_three_columns) catch fault {
      problems.push(Problem { line: line.number, fault })
      continue
    })
  }

  usable =
    readings.filter(reading => problems.first() is not some(first) or reading.line < first.line)
  for backstep in survey.backsteps(readings) {
    problems.push(Problem { line: backstep.reading.line, fault: :out_of_order(backstep) })
  }

  problems.sort_by(problem => problem.line)
  (Survey(usable), problems)
}

// A header may begin with a column of row numbers, whose title is a # too.
fn is_comment(line: Line, is_above_rows: Bool) -> Bool {
  rest = line.content.trim().strip_prefix("#") else return false
  if rest.bytes.first() is not some('\t' | ',' | ';') { return true }
  header = Header(line.number, line.content, none)
  if is_above_rows { not header.names_several() } else { header.columns() is none }
}

// A title may have a number in it, as "Well 7" has. Two numbers make a row, even a mistyped one.
fn is_header(row: [Text]) -> Bool {
  is_number = row.map(cell => cells.number(cell) is not none)
  is_number.first() == false and is_number.count(it => it) < 2
}

fn read_row(line: Int, row: [Text], layout: Columns, has_three_columns: Bool) -> Reading {
  // A fourth number most likely means that a comma or a space has cut one of the three in two.
  if has_three_columns and row.get(3) is some(cell) and cells.number(cell) is not none {
    fail Fault.extra_number
  }

  distance = read_distance(row.get(layout.distance) else "")
  tilt = read_angle(:tilt, row.get(layout.tilt) else "", 180)

  // Surveys often give no direction where the hole is vertical, since it has none.
  direction = row.get(layout.direction) else ""
  azimuth = if tilt == 0 and direction is "" | "-" {
    0
  } else {
    read_angle(:direction, direction, 360)
  }

  Reading { line, distance, tilt, azimuth }
}

pub fn read_distance(cell: Str) -> Distance {
  if cells.is_ambiguous(cell) { fail Fault.ambiguous(cell) }
  length = Length.from_float(read_number(:distance, cell), :half_even)
    else fail Fault.out_of_range(:distance, cell)
  Distance.of(length) else fail Fault.out_of_range(:distance, cell)
}

fn read_angle(field: Field, cell: Str, most: Degrees) -> Degrees {
  angle = Degrees.from_float(read_number(field, cell), :half_even)
    else fail Fault.out_of_range(field, cell)
  if angle < 0 or angle > most { fail Fault.out_of_range(field, cell) }
  angle
}

fn read_number(field: Field, cell: Str) -> F64 {
  if cell.is_empty() { fail Fault.missing(field) }
  cells.number(cell) else fail Fault.not_a_number(field, cell)
}
