// What a pasted text has to be read as. This is written apart from the code, which is proved to
// agree.
part of sheet

spec fn is_line_of(lines: [Text], line: Line) -> Bool {
  1 <= line.number <= lines.size
    and line.content == lines[line.number - 1]
    and line.separator == cells.separator_of(line.content)
    and line.cells == cells.split(line.content)
}

spec fn begins_with_hash(content: Str) -> Bool {
  content.trim().starts_with("#") and not line.begins_with_known_error(content)
}

spec fn begins_comment(content: Str) -> Bool {
  line = content.trim()
  begins_with_hash(content) and (line.size == 1 or line[1] is ' ' | '\t' | ',' | ';' | '0'..='9')
}

spec fn has_bare_hash(line: Line) -> Bool {
  begins_with_hash(line.content) and not begins_comment(line.content)
}

spec fn count_numbers(line: Line) -> Int {
  line.cells.count(cell => cells.number(cell) is not none)
}

// Every header line has a say, and is measured against the first row.
spec fn layout_of(table: Table) -> Layout {
  layout.lay_out(table.headers(), table.first?.cells.size)
}

// The columns are where the chosen header puts them, or else the first three.
spec fn format_of(table: Table, chosen: Header?) -> Format {
  at = Columns {
    distance: chosen?.distance else 0,
    tilt: chosen?.tilt else 1,
    direction: chosen?.direction else 2,
  }

  first_size = table.first?.cells.size else 0
  has_commas = table.first?.separator == ','
  column_count: Size? = match chosen {
    none if first_size <= 3 => 3
    some(header) if header.width == 3 or max(header.titles.size, first_size) == 3 => 3
    some(header) if has_commas => max(header.titles.size, first_size)
    else => none
  }

  comma_titles = if chosen?.separator == ',' { chosen?.titles.size } else { none }
  trailing = if table.first is some(line) { count_trailing(line.cells, at) } else { 0 }
  Format { at, column_count, comma_titles, trailing, first_line: table.first?.number else 0 }
}

spec fn number_in(row: [Text], column: Size) -> F64? { cells.number(try row.get(column)) }

spec fn angle_in(row: [Text], column: Size) -> Degrees? {
  Degrees.from_float(try number_in(row, column), :half_even)
}

spec fn is_short(line: Line, format: Format) -> Bool {
  line.separator is none
    and line.cells.size > 1
    and count_trailing(line.cells, format.at) < format.trailing
}

// A cell of two words can only shift the three columns if there's another column before one of
// them.
spec fn is_long(line: Line, format: Format) -> Bool {
  line.separator is none
    and not (format.at.distance < 3 and format.at.tilt < 3 and format.at.direction < 3)
    and count_trailing(line.cells, format.at) > format.trailing
}

// What a row says when it's read by these columns. It's none if the row can't be used.
spec fn reading_on(line: Line, format: Format) -> Reading? {
  opaque

  claim result is not some(reading) or reading.line == line.number
  claim if is_short(line, format) or is_long(line, format) or has_bare_hash(line) { result is none }

  row = line.cells
  if is_short(line, format) or is_long(line, format) or has_bare_hash(line) { return none }
  if format.column_count is some(count) and number_in(row, count) is not none { return none }
  if line.separator == ','
      and format.comma_titles is some(count)
      and number_in(row, count) is not none {
    return none
  }

  distance = try Length.from_float(try number_in(row, format.at.distance), :half_even)
  tilt = try angle_in(row, format.at.tilt)
  is_left_out = format.at.direction >= row.size or row[format.at.direction] is "" | "-"
  azimuth = if tilt == 0 and is_left_out { 0 } else { try angle_in(row, format.at.direction) }
  is_in_range = 0 <= distance <= 100_000 and 0 <= tilt <= 180 and 0 <= azimuth <= 360
  if cells.is_ambiguous(row[format.at.distance]) or not is_in_range { return none }
  Reading { line: line.number, distance, tilt, azimuth }
}

spec fn problem_of(reading: Reading, above: Reading) -> Problem {
  Problem { line: reading.line, fault: :out_of_order(Backstep { reading, above }) }
}

// A row is named exactly if it can't be read, or is no further along than the last one that could.
// Each is named once, in the order of the lines.
spec fn names_the_offenders(rows: [Line], format: Format, problems: [Problem]) -> Bool {
  readings = rows.filter_map(row => reading_on(row, format))
  (every row in rows {
    reading_on(row, format) is not none or problems.any(problem => problem.line == row.number)
  })
    and (every at in 1..readings.size {
      readings[at].distance > readings[at - 1].distance
        or problems.has(problem_of(readings[at], readings[at - 1]))
    })
    and (every problem in problems {
      rows.any(row => row.number == problem.line and reading_on(row, format) is none)
        or any at in 1..readings.size {
          readings[at].distance <= readings[at - 1].distance
            and problem == problem_of(readings[at], readings[at - 1])
        }
    })
    and every at in 1..problems.size { problems[at - 1].line < problems[at].line }
}

// The readings are what the rows say, one for one, down to the first problem or else to the end.
spec fn stops_at_the_first(
  rows: [Line],
  format: Format,
  problems: [Problem],
  readings: [Reading],
) -> Bool {
  readings.size <= rows.size
    and (every at, reading in readings { reading_on(rows[at], format) == reading })
    and problems.first()?.line == rows.get(readings.size)?.number
}

// The rest say what's known partway through reading the rows.

spec fn are_in_order(problems: [Problem]) -> Bool {
  every later in 0..problems.size {
    every earlier in 0..later { problems[earlier].line < problems[later].line }
  }
}

spec fn are_apart(problems: [Problem], readings: [Reading]) -> Bool {
  every problem in problems { readings.all(reading => reading.line != problem.line) }
}

// Whether each of these rows has gone to the one list that it belongs in, and nothing else has.
spec fn are_sorted_out(
  rows: [Line],
  format: Format,
  readings: [Reading],
  unreadable: [Problem],
) -> Bool {
  readings == rows.filter_map(row => reading_on(row, format))
    and survey.are_in_order(readings)
    and are_in_order(unreadable)
    and are_apart(unreadable, readings)
    and (every row in rows {
      reading_on(row, format) is not none or unreadable.any(problem => problem.line == row.number)
    })
    and every problem in unreadable {
      rows.any(row => row.number == problem.line and reading_on(row, format) is none)
    }
}

// Whether `usable` counts the rows above the first that can't be read.
spec fn counts_usable(
  rows: [Line],
  format: Format,
  readings: [Reading],
  unreadable: [Problem],
  usable: Int,
) -> Bool {
  0 <= usable <= readings.size <= rows.size
    and (every at in 0..usable { reading_on(rows[at], format) == readings[at] })
    and unreadable.first()?.line == rows.get(usable)?.number
    and every at in usable..readings.size { readings[at].line > rows[usable].number }
}
