// Splits a line above the rows into titles, and finds the three columns among them. layout.stet
// then judges whether that can be trusted.
//
// A line is split in one of three ways, which `Header.new` chooses between:
// - `at_gaps`, where its gaps of two or more spaces give a title for each cell of the first row.
// - `at_words`, for any other line that's separated by spaces.
// - `at_separators`, for any other that has tabs, commas or semicolons.
// If those separators are strays in a spaced line, `without_strays` takes them out first.
import csv
import ./cells { words_in }
import ./columns { Column, Columns, Tie }
import ./line { Line }

// A line above the rows, and where it puts each column that it names. `width` is how many cells it
// was split into, of which several may make one title. `is_mixed` is for a spaced line with another
// separator among its titles.
pub data Header {
  line: Int,
  titles: List<Text>,
  distance: Size?,
  tilt: Size?,
  direction: Size?,
  tie: Tie?,
  width: Size,
  separator: csv.Separator?,
  is_mixed: Bool = false,
}

// It's none unless the header names all three columns.
pub fn Header.columns(self) -> Columns? {
  Columns { distance: try @distance, tilt: try @tilt, direction: try @direction }
}

pub fn Header.name_count(self) -> Int { [@distance, @tilt, @direction].count(at => at is not none) }

pub fn Header.names_several(self) -> Bool { @name_count() >= 2 }

pub fn Header.names_first_three(self) -> Bool { @columns() is some(at) and at.come_first() }

pub fn Header.is_spaced(self) -> Bool { @separator is none }

pub fn Header.agrees_with(self, used: Columns) -> Bool {
  (@distance else used.distance) == used.distance
    and (@tilt else used.tilt) == used.tilt
    and (@direction else used.direction) == used.direction
}

// Reads the lines of text that are above the first row.
pub fn read_each(lines: [Line], first_row: Line?) -> List<Header> {
  claim result.size == lines.size
  claim every at, line in lines { result[at].line == line.number }

  full = lines.filter_map(line => Header(line, first_row).columns().map(_ => line.number))
  lines.map(line => read(line, first_row, is_beside_full: full.any(other => other != line.number)))
}

// It's none unless the comment names all three columns, and has a title for each cell of the first
// row.
pub fn read_comment(comment: Line, first_row: Line?) -> Header? {
  // Thousands of rows may have been commented out.
  if not columns.may_name_direction(comment.content) { return none }
  cell_count = try first_row?.cells.size
  content = comment.uncommented()
  header = read(Line(comment.number, content), first_row, is_beside_full: false)
  if header.columns() is not none and header.titles.size == cell_count { header } else { none }
}

// `is_beside_full` says that another line names all three columns, as it's written.
fn read(line: Line, first_row: Line?, is_beside_full: Bool) -> Header {
  written = Header(line, first_row)
  without_strays(line, written, first_row, is_beside_full) else written
}

// Reads a line as it's written.
pub fn Header.new(line: Line, first_row: Line? = none) -> Header {
  if at_gaps(line, first_row) is some(header) { return header }
  cell_count = first_row?.cells.size
  if line.separator is none { at_words(line, cell_count) } else { at_separators(line, cell_count) }
}

fn at_gaps(line: Line, first_row: Line?) -> Header? {
  // Above a row of spaces, a comma may belong to a title, as in "MD, m".
  row = try first_row
  if (line.separator, row.separator) is not (none, _) | (some(','), none) { return none }
  titles = cells.split_at_gaps(line.content)
  if titles.size != row.cells.size { return none }

  // The count can be right by chance, as in "MD Azi  Inc  Tool". That only does harm if these
  // titles would be passed over, and the first three columns read.
  header = with_titles(line, titles, width: titles.size)
  is_passed_over =
    not header.names_several() or (header.columns() is none and header.agrees_with(Columns {}))
  if is_passed_over and titles[..min(titles.size, 2)].any(is_two_titles) { none } else { header }
}

// Whether it opens with the names of two different columns.
fn is_two_titles(title: Text) -> Bool {
  words = title.words().list()
  words.size >= 2
    and Column.all.count(column => words[..2].any(word => columns.names(word, column))) == 2
}

fn at_words(line: Line, cell_count: Size?) -> Header {
  header = with_titles(line, joined(line.cells), width: line.cells.size)

  // In "MD Grid Azimuth Angle" or "MD ft Azi Angle", the second word has no cell of its own, so the
  // direction is really the second column. Left third, it would have the first three columns read.
  // Out of its usual place, it gets the header refused for having no title for the tilt.
  has_spare_word = cell_count is some(count)
    and header.titles.size > count
    and (header.distance, header.tilt, header.direction) is (some(0), none, some(2))
    and words_in(header.titles[1]) is ["true" | "grid" | "closure" | "m" | "ft"]
  if has_spare_word { Header { ..header, direction: 1 } } else { header }
}

// Each cell is a title, unless joining some gives one for each cell of the first row.
fn at_separators(line: Line, cell_count: Size?) -> Header {
  fewer = joined(line.cells)
  with_titles(line, if fewer.size == cell_count { fewer } else { line.cells }, line.cells.size)
}

// Joins a cell such as "(m)" to the title before it, and "Depth" to "Measured".
fn joined(found: [Text]) -> List<Text> {
  var titles = List<Text>()
  for cell in found {
    if not titles.is_empty() and continues(titles[titles.size - 1], cell) {
      titles[titles.size - 1].add(" {cell}")
    } else {
      titles.push(cell)
    }
  }

  titles
}

fn continues(title: Str, cell: Str) -> Bool {
  cell.starts_with("(")
    or cell.starts_with("[")
    or (words_in(cell) == ["depth"] and words_in(title) == ["measured"])
}

fn with_titles(line: Line, take titles: List<Text>, width: Size) -> Header {
  (distance, distance_tie) = columns.choose(titles, :distance)
  (tilt, tilt_tie) = columns.choose(titles, :tilt)
  (direction, direction_tie) = columns.choose(titles, :direction)
  tie = distance_tie else tilt_tie else direction_tie
  Header {
    line: line.number,
    titles,
    distance,
    tilt,
    direction,
    tie,
    width,
    separator: line.separator,
  }
}

// A stray tab, comma or semicolon gets a spaced line split in the wrong places. This reads it with
// spaces for them, and is none if the line is better taken as it's `written`.
fn without_strays(line: Line, written: Header, first_row: Line?, is_beside_full: Bool) -> Header? {
  // Separators are meant if they make a table with the rows, or a full header that fits them.
  row = try first_row
  filled = line.cells.count(cell => not cell.is_empty())
  is_like_rows = line.separator == row.separator and filled >= 3
  is_full = written.name_count() == 3 and written.titles.size == row.cells.size
  if not written.is_spaced() and (is_like_rows or is_full) { return none }

  respaced = cells.respaced(line.content)
  if respaced == line.content { return none }
  is_mixed = not written.is_spaced() and filled > 1
  spaced = Header { ..Header(Line(line.number, respaced), first_row), is_mixed }

  // The spaces have to show something that the separators hid.
  is_same = (spaced.distance, spaced.tilt, spaced.direction)
    == (written.distance, written.tilt, written.direction)
  if is_same and not written.is_spaced() { return none }
  if not spaced.names_several() or spaced.name_count() < written.name_count() { return none }
  if spaced.is_sentence(row.cells.size, is_beside_full) { none } else { spaced }
}

// Whether the line's words only mention the columns, so that its commas are just punctuation.
fn Header.is_sentence(self, cell_count: Size, is_beside_full: Bool) -> Bool {
  if @names_first_three() { return false }

  // Three cells can be read in only one way under "Depth, tilt and direction".
  is_in_order = @columns() is some(at) and at.distance < at.tilt < at.direction
  fits_row = @titles.size == cell_count and (@name_count() == 3 or not @is_mixed)
  (is_in_order and cell_count == 3) or (is_beside_full and not fits_row)
}

expect Header(Line(1, "Well,Azimuth,Inc (deg),Depth,MD_ft")).columns()
  == Columns { distance: 4, tilt: 2, direction: 1 }

expect Header(Line(1, "Measured Depth (m) Incl. [deg] Azim")).columns() == Columns {}
expect Header(Line(1, "Depth Tilt Direction")).columns() == Columns {}
expect Header(Line(1, "MD Inc Temperature")).columns() is none
