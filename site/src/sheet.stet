// Reads the pasted text, and names each row that can't be used.
import ./cells
import ./columns { Columns, Field }
import ./reading { Azimuth, Degrees, Distance, Length, Reading, Tilt }
import ./survey { Backstep, Survey }

pub type Fault =
  | missing(Field)
  | not_a_number(Field, cell: Text)
  | out_of_range(Field, cell: Text)
  | ambiguous(cell: Text)
  | extra_number
  | out_of_order(Backstep)

pub data Problem { key line: Int, fault: Fault }

// `survey` has the rows above the first problem, since the well's course is unknown from there on.
// `headers` are the lines above the first row that were taken for titles, and `named` has the
// columns if one of those names all three.
pub data Sheet { survey: Survey, problems: List<Problem>, headers: List<Int>, named: Columns? }

pub fn read(text: Str) -> Sheet {
  var readings = List<Reading>(), problems = List<Problem>(), headers = List<Int>()
  var named: Columns? = none, width: Size? = none
  for index, content in text.replace("\u{feff}", "").lines() {
    (line, row) = (index + 1, cells.split(content))
    if is_comment(content) or row.all(cell => cell.is_empty()) { continue }
    if readings.is_empty() and problems.is_empty() and is_header(row) {
      headers.push(line)
      if columns.from_header(row) is some(found) { (named, width) = (found, row.size) }
      continue
    }

    if width is none { width = max(row.size, 3) }
    readings.push(read_row(line, row, named else Columns {}, width == 3) catch fault {
      problems.push(Problem { line, fault })
      continue
    })
  }

  usable =
    readings.filter(reading => problems.first() is not some(first) or reading.line < first.line)
  for backstep in survey.backsteps(readings) {
    problems.push(Problem { line: backstep.reading.line, fault: :out_of_order(backstep) })
  }

  problems.sort_by(problem => problem.line)
  Sheet { survey: Survey(usable), problems, headers, named }
}

// A header may begin with a column of row numbers, whose title is a # too.
fn is_comment(content: Str) -> Bool {
  rest = content.trim().strip_prefix("#") else return false
  rest.bytes.first() is not some('\t' | ',' | ';')
    or columns.from_header(cells.split(content)) is none
}

// A title may have a number in it, as "Well 7" has. Two numbers make a row, even a mistyped one.
fn is_header(row: [Text]) -> Bool {
  is_number = row.map(cell => cells.number(cell) is not none)
  is_number.first() == false and is_number.count(it => it) < 2
}

fn read_row(line: Int, row: [Text], layout: Columns, has_three_columns: Bool) -> Reading {
  // A fourth number most likely means that a comma or a space has cut one of the three in two.
  if has_three_columns and row.get(3) is some(cell) and cells.number(cell) is not none {
    fail Fault.extra_number
  }

  distance = read_distance(row.get(layout.distance) else "")
  tilt = read_angle(:tilt, row.get(layout.tilt) else "", 180)

  // Surveys often give no direction where the hole is vertical, since it has none.
  direction = row.get(layout.direction) else ""
  azimuth = if tilt == 0 and direction is "" | "-" {
    0
  } else {
    read_angle(:direction, direction, 360)
  }

  Reading { line, distance, tilt, azimuth }
}

pub fn read_distance(cell: Str) -> Distance {
  if cells.is_ambiguous(cell) { fail Fault.ambiguous(cell) }
  length = Length.from_float(read_number(:distance, cell), :half_even)
    else fail Fault.out_of_range(:distance, cell)
  Distance.of(length) else fail Fault.out_of_range(:distance, cell)
}

fn read_angle(field: Field, cell: Str, most: Degrees) -> Degrees {
  angle = Degrees.from_float(read_number(field, cell), :half_even)
    else fail Fault.out_of_range(field, cell)
  if angle < 0 or angle > most { fail Fault.out_of_range(field, cell) }
  angle
}

fn read_number(field: Field, cell: Str) -> F64 {
  if cell.is_empty() { fail Fault.missing(field) }
  cells.number(cell) else fail Fault.not_a_number(field, cell)
}
