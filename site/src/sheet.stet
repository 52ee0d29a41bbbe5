// Reads the pasted text, and names each row that can't be used.
import ./cells
import ./columns { Column, Columns }
import ./header { Header }
import ./header_unit
import ./layout { Doubt, Layout }
import ./line { Line }
import ./quotes { Unwrapped }
import ./reading { Azimuth, Degrees, Distance, Length, Reading, Tilt }
import ./survey { Backstep, Survey }
import ./typed_number { Flaw }
import ./unit { Unit }

part sheet/rules

pub type Fault =
  | bad_number(Column, Flaw)
  | extra_number(column_count: Size)
  | short_row(first_line: Int)
  | long_row(first_line: Int)
  | bare_hash
  | out_of_order(Backstep)
  | unclear_header(Doubt)

pub data Problem { key line: Int, fault: Fault }

// `survey` has the rows above the first problem, since the well's course is unknown from there on.
// `headers` are the lines above the first row that were taken for titles, and `named` has the
// columns if one of those names all three. `unit` is the one that they give for the distances.
pub data Sheet {
  survey: Survey,
  problems: List<Problem>,
  headers: List<Int>,
  named: Columns?,
  unit: Unit?,
}

// A text's rows, and the lines before the first: its `comments`, and `above` for any other that
// isn't blank. `first` ends the header, and is what the other rows are measured against.
type Table { above: List<Line>, comments: List<Line>, rows: List<Line>, first: Line? }
  claim every later in 0..@rows.size {
    every earlier in 0..later { @rows[earlier].number < @rows[later].number }
  }

// Which cells of a row are read, and how many columns there are, if a number after those would be a
// mistake. `comma_titles` is how many titles the header has, if commas separate them. `trailing` is
// `count_trailing` of the first row, which is on `first_line`.
data Format {
  at: Columns,
  column_count: Size?,
  comma_titles: Size?,
  trailing: Size,
  first_line: Int,
}

// The spec functions that these claims name are in sheet/rules.stet.
pub fn read(text: Str) -> Sheet {
  spec unwrapped_text = unwrap(text)
  spec given = Table(unwrapped_text.lines)
  spec stations = result.survey.readings

  // The rows are read by the columns that `lay_out` chose, and each is accounted for.
  claim if layout_of(given) is :accepted(header) {
    format = format_of(given, header)
    result.named == (if header is none { none } else { some(format.at) })
      and names_the_offenders(given.rows, format, result.problems)
      and stops_at_the_first(given.rows, format, result.problems, stations)
  }

  // A row is named, and is never a station, if a blank cell or one of two words may have shifted
  // it, or if it opens with a # that may be a spreadsheet's error.
  claim if layout_of(given) is :accepted(header) {
    format = format_of(given, header)
    every row in given.rows {
      if is_short(row, format) or is_long(row, format) or has_bare_hash(row) {
        result.problems.any(problem => problem.line == row.number)
          and stations.all(station => station.line != row.number)
      }
    }
  }

  // If it refused the header, no row is read and none is blamed.
  claim if layout_of(given) is :refused(objections) {
    stations.is_empty()
      and result.problems
        == objections.map(it => Problem { line: it.line, fault: :unclear_header(it.doubt) })
  }

  // A line that names all three columns is obeyed, even from behind a #, or no well is drawn.
  claim every header in given.headers() {
    if header.columns() is some(wanted) {
      (stations.is_empty() and not result.problems.is_empty())
        or (result.named is some(at)
          and at.distance == wanted.distance
          and at.tilt == wanted.tilt
          and at.direction == wanted.direction)
    }
  }

  // Part of a well never passes for all of it, and no line is taken for a header in silence.
  claim if result.problems.is_empty() { stations.size == given.rows.size }
  claim result.headers
    == (given.headers().map(header => header.line) + unwrapped_text.run_on).sorted()

  unwrapped = unwrap(text)
  table = Table(unwrapped.lines)
  first = table.first
  titled = table.headers()
  headers = (titled.map(header => header.line) + unwrapped.run_on).sorted()
  unit = header_unit.find(titled, table.above, table.comments)
  match layout.lay_out(titled, first?.cells.size) {
    :accepted(header) => {
      named = header?.columns()
      at = named else Columns {}
      format = Format {
        at,
        column_count: count_columns(header, first),
        comma_titles: if header?.separator == ',' { header?.titles.size } else { none },
        trailing: if first is some(line) { count_trailing(line.cells, at) } else { 0 },
        first_line: first?.number else 0,
      }

      (usable, problems) = table.read_rows(format)
      Sheet { survey: usable, problems, headers, named, unit }
    }

    // The rows aren't read at all, so that none is blamed for the header.
    :refused(objections) => {
      problems = objections.map(it => Problem { line: it.line, fault: :unclear_header(it.doubt) })
      Sheet { survey: Survey([]), problems, headers, named: none, unit }
    }
  }
}

fn unwrap(text: Str) -> Unwrapped {
  plain = cells.plain(text)
  lines = plain.lines()
  top = lines.find_where(content => Line(0, content).kind(:before_first_row) is :row | :bare_hash)
  quotes.unwrap(lines, top else lines.size)
}

// A wider table is only counted under a header and between commas. Tabs and semicolons don't cut
// numbers, and after spaces a remark such as "run 2" would pass for one that was cut.
fn count_columns(named: Header?, first: Line?) -> Size? {
  cell_count = first?.cells.size else 0
  header = named else return if cell_count <= 3 { 3 } else { none }
  count = if header.width == 3 { 3 } else { max(header.titles.size, cell_count) }
  has_commas = first?.separator == ','
  if count == 3 or has_commas { count } else { none }
}

// How many numbers and dashes come straight after the last of the three columns.
fn count_trailing(row: [Text], at: Columns) -> Size {
  spec last = max(at.distance, max(at.tilt, at.direction))
  claim result == 0 or last + result < row.size
  claim every index, cell in row {
    if last < index <= last + result + 1 {
      (cell == "-" or cells.number(cell) is not none) == (index <= last + result)
    }
  }

  after = row[min(max(at.distance, max(at.tilt, at.direction)) + 1, row.size)..]
  after.find_where(cell => cell != "-" and cells.number(cell) is none) else after.size
}

fn Table.new(lines: [Text]) -> Table {
  claim result.first == result.rows.first_where(row => not has_bare_hash(row))
  claim every line in result.above { is_line_of(lines, line) }
  claim every line in result.rows { is_line_of(lines, line) }
  claim every line in result.comments {
    is_line_of(lines, line)
      and (begins_comment(line.content)
        or (begins_with_hash(line.content) and count_numbers(line) < 2))
      and (result.first is not some(first) or line.number < first.number)
  }

  // Only a blank line, or a comment below a row, is passed over.
  claim every index, content in lines {
    result.rows.any(line => line.number == index + 1)
      or result.above.any(line => line.number == index + 1)
      or result.comments.any(line => line.number == index + 1)
      or (begins_comment(content) and result.first is some(first) and first.number <= index)
      or cells.split(content).all(cell => cell.is_empty())
  }

  // No other line is taken for a header if it has two numbers, or if it's below the first row.
  claim every line in result.above {
    count_numbers(line) < 2 and (result.first is not some(first) or line.number < first.number)
  }

  var above = List<Line>(), comments = List<Line>(), rows = List<Line>()
  var first: Line? = none
  for index, content in lines {
    line = Line(index + 1, content)
    kind = line.kind(if first is none { :before_first_row } else { :after_first_row })
    prove kind != :blank or cells.split(content).all(cell => cell.is_empty())
    prove kind != :comment or first is none or begins_comment(content)
    match kind {
      :blank => continue
      :comment => if first is none { comments.push(line) }
      :header => above.push(line)
      :bare_hash => rows.push(line)
      :row => {
        if first is none { first = line }
        rows.push(line)
      }
    }
  }

  Table { above, comments, rows, first }
}

// The lines that have a say in which column is which, in their order.
fn Table.headers(self) -> List<Header> {
  spec on_lines = header.read_each(@above, @first)
  spec is_named = on_lines.any(it => it.columns() is not none)
  claim every it in on_lines { result.has(it) }
  claim every line in @comments {
    if not is_named and header.read_comment(line, @first) is some(it) { result.has(it) }
  }

  claim every it in result {
    on_lines.has(it)
      or (not is_named and @comments.any(line => header.read_comment(line, @first) == it))
  }

  var found = header.read_each(@above, @first)
  if found.any(it => it.columns() is not none) { return found }
  found += @comments.filter_map(line => header.read_comment(line, @first))
  found.sort_by(it => it.line)
  found
}

fn Table.read_rows(self, format: Format) -> (Survey, List<Problem>) {
  claim names_the_offenders(@rows, format, result.1)
  claim stops_at_the_first(@rows, format, result.1, result.0.readings)

  (readings, unreadable, usable) = @read_each(format)
  problems = with_backsteps(unreadable, readings)
  taken = Survey(readings[..usable])

  // The row after the last one that's kept is named, and no row above it is.
  spec kept = taken.readings.size
  prove kept == @rows.size or problems.any(problem => problem.line == @rows[kept].number)
  prove every at in 1..kept { readings[at].distance > readings[at - 1].distance }
  prove every at in kept..readings.size {
    kept < @rows.size and readings[at].line >= @rows[kept].number
  }

  (taken, problems)
}

// Gives the readings, the rows that can't be read, and how many readings are above the first of
// those.
fn Table.read_each(self, format: Format) -> (List<Reading>, List<Problem>, Size) {
  claim are_sorted_out(@rows, format, result.0, result.1)
  claim counts_usable(@rows, format, result.0, result.1, result.2)

  var readings = List<Reading>(), unreadable = List<Problem>(), usable = 0
  for line in @rows {
    readings.push(read_row(line, format) catch fault {
      unreadable.push(Problem { line: line.number, fault })
      continue
    })

    if unreadable.is_empty() { usable += 1 }
  }

  (readings, unreadable, usable)
}

// Adds the readings that are out of order, each in its place by line.
fn with_backsteps(unreadable: [Problem], readings: [Reading]) -> List<Problem> {
  proved require are_in_order(unreadable)
    and survey.are_in_order(readings)
    and are_apart(unreadable, readings)
  claim are_in_order(result)
  claim every problem in unreadable { result.has(problem) }
  claim every at in 1..readings.size {
    readings[at].distance > readings[at - 1].distance
      or result.has(problem_of(readings[at], readings[at - 1]))
  }

  claim every problem in result {
    unreadable.has(problem) or any at in 1..readings.size {
      readings[at].distance <= readings[at - 1].distance
        and problem == problem_of(readings[at], readings[at - 1])
    }
  }

  steps = survey.backsteps(readings)
  misplaced = steps.map(step => Problem { line: step.reading.line, fault: :out_of_order(step) })
  var problems = unreadable + misplaced
  problems.sort_by(problem => problem.line)
  problems
}

fn read_row(line: Line, format: Format) -> Reading {
  claim reading_on(line, format) == if succeeds { some(result) } else { none }

  row = line.cells
  if line.kind(:after_first_row) == :bare_hash { fail Fault.bare_hash }

  // A number after the last column most likely means that a comma or a space has cut one in two.
  refuse_number_after(row, format.column_count)

  // That count grows with the first row, which may have been cut too.
  if line.separator == ',' { refuse_number_after(row, format.comma_titles) }

  // Spaces leave no trace of a blank cell, and make two of one that has two words. The cells after
  // either would be in the wrong columns.
  if line.separator is none and row.size > 1 {
    trailing = count_trailing(row, format.at)
    if trailing < format.trailing { fail Fault.short_row(format.first_line) }
    if trailing > format.trailing and not format.at.come_first() {
      fail Fault.long_row(format.first_line)
    }
  }

  distance = typed_number.distance(row.get(format.at.distance) else "") catch flaw {
    fail Fault.bad_number(:distance, flaw)
  }

  tilt = typed_number.tilt(row.get(format.at.tilt) else "") catch flaw {
    fail Fault.bad_number(:tilt, flaw)
  }

  // Surveys often give no direction where the hole is vertical, since it has none.
  direction = row.get(format.at.direction) else ""
  azimuth = if tilt == 0 and direction is "" | "-" {
    0
  } else {
    typed_number.azimuth(direction) catch flaw { fail Fault.bad_number(:direction, flaw) }
  }

  Reading { line: line.number, distance, tilt, azimuth }
}

fn refuse_number_after(row: [Text], column_count: Size?) {
  count = column_count else return
  if row.get(count) is some(cell) and cells.number(cell) is not none {
    fail Fault.extra_number(count)
  }
}
