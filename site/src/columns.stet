// Works out from a survey's header which column holds what.
import csv
import ./cells { words_in }

pub type Column = distance | tilt | direction

// Each is a position among a row's cells.
pub data Columns { distance: Size = 0, tilt: Size = 1, direction: Size = 2 }

pub fn Columns.come_first(self) -> Bool { @distance < 3 and @tilt < 3 and @direction < 3 }

// Two different titles, as they're written, that are equally good for one column.
pub data Tie { column: Column, first: Text, second: Text }

// A line above the rows, and where it puts each column that it names. `width` is how many cells it
// was split into, of which several may make one title. `distance_title` is none if the line doesn't
// seem to title that column. `is_mixed` is for a spaced line with another separator among its
// titles.
pub data Header {
  line: Int,
  distance: Size?,
  tilt: Size?,
  direction: Size?,
  distance_title: Text?,
  tie: Tie?,
  title_count: Size,
  width: Size,
  separator: csv.Separator?,
  is_mixed: Bool = false,
}

const directions: [Str] = ["az", "azi", "azm", "azim", "azimuth", "direction", "dir", "bearing"]
const tilts: [Str] = ["inc", "incl", "inclination", "tilt", "drift", "dev", "devi", "deviation"]

// Later in a title, these say that its column isn't the distance, as in "Depth (TVD)".
const not_distances: [Str] = ["tvd", "tvdss", "vertical", "temp", "temperature", "pressure"]

pub fn Header.new(line: Int, content: Str, first_row: Str?) -> Header {
  (titles, width) = titles_in(content, first_row)
  (distance, distance_tie) = choose(titles, :distance)
  (tilt, tilt_tie) = choose(titles, :tilt)
  (direction, direction_tie) = choose(titles, :direction)
  separator = cells.separator_of(content)
  is_shifted = separator is none
    and (distance, tilt, direction) is (some(0), none, some(2))
    and has_false_second(titles, first_row.map(row => cells.split(row).size))
  var header = Header {
    line,
    distance,
    tilt,
    direction: if is_shifted { 1 } else { direction },
    distance_title: titles.get(distance else 0),
    tie: distance_tie else tilt_tie else direction_tie,
    title_count: titles.size,
    width,
    separator,
  }

  if not header.names_several() and not look_like_titles(titles, distance) {
    header.distance_title = none
  }

  header
}

// A line that names one column at most may be a caption, such as "Rig floor 30 ft".
fn look_like_titles(titles: [Text], distance: Size?) -> Bool {
  title = titles.get(distance else 0) else return false
  has_three = titles.size >= 3 and titles[..3].all(it => not words_in(it).is_empty())
  (distance is not none or has_three)
    and not cells.has_digit(title)
    and titles.all(it => cells.number(it) is none)
}

// A stray tab, comma or semicolon gets a spaced header split in the wrong places. So this reads the
// line by its spaces too, and keeps that if it shows the first reading to be wrong. `full_count` is
// how many of the header's lines name all three columns at the first reading.
pub fn Header.despite_strays(line: Int, content: Str, first_row: Str?, full_count: Int) -> Header {
  written = Header(line, content, first_row)
  respaced = cells.respaced(content)
  if respaced == content { return written }
  (row_separator, row) = cells.divide(first_row else return written)
  filled = cells.split(content).count(cell => not cell.is_empty())
  if not written.is_spaced() and written.separator == row_separator and filled >= 3 {
    return written
  }

  is_mixed = not written.is_spaced() and filled > 1
  spaced = Header { ..Header(line, respaced, first_row), is_mixed }
  if not spaced.corrects(written, row.size) { return written }

  // Beside a full header, a sentence that mentions the columns is only a caption.
  is_beside_full = full_count > if written.columns() is none { 0 } else { 1 }
  fits_row = spaced.title_count == row.size and (spaced.name_count() == 3 or not is_mixed)
  if is_beside_full and not fits_row and not spaced.names_first_three() { written } else { spaced }
}

fn Header.corrects(self, written: Header, cell_count: Size) -> Bool {
  is_same = (@distance, @tilt, @direction) == (written.distance, written.tilt, written.direction)
  if (is_same and not written.is_spaced()) or not @names_several() { return false }

  // Three cells can be read in only one way under "Depth, tilt and direction".
  is_in_order = @columns() is some(at) and at.distance < at.tilt < at.direction
  if is_in_order and cell_count == 3 and not @names_first_three() { return false }
  is_clear =
    not written.is_spaced() and written.name_count() == 3 and written.title_count == cell_count
  not is_clear and @name_count() >= written.name_count()
}

// Any line that names the direction passes this, which is far quicker than reading its titles.
pub fn may_name_direction(content: Str) -> Bool {
  words_in(content).any(word => directions.has(word))
}

// Where the first of the best titles for a column is, and whether another ties with it.
fn choose(titles: [Text], column: Column) -> (Size?, Tie?) {
  claim (result.0 is none) == titles.all(title => rank(title, column) == 0)
  claim if result.0 is some(at) {
    best = rank(titles[at], column)
    titles.all(title => rank(title, column) <= best)
      and titles[..at].all(title => rank(title, column) < best)
      and (result.1 is none)
        == titles.all(title => rank(title, column) < best or wording(title) == wording(titles[at]))
  }

  ranks = titles.map(title => rank(title, column))
  best: Rank = if ranks.has(2) { 2 } else { 1 }
  at = ranks.find(best) else return (none, none)
  rival = titles.find_where(
    title => rank(title, column) == best and wording(title) != wording(titles[at])
  )
  (at, rival.map(other => Tie { column, first: titles[at], second: titles[other] }))
}

// A higher rank beats a lower, and 0 is for a title that doesn't name the column.
type Rank = Int where 0 <= it <= 2

fn rank(title: Str, column: Column) -> Rank {
  words = words_in(title)
  match column {
    :distance if opens_with(words, ["md", "measured"], unless: not_distances) => 2

    // A survey that has an MD as well means something else by these, such as the vertical depth.
    :distance if opens_with(words, ["distance", "depth", "dept"], unless: not_distances) => 1
    :tilt if opens_with(words, tilts, unless: directions) => 2
    :direction if opens_with(words, directions) => 2
    :direction if words is ["true" | "grid", word, ..] and directions.has(word) => 1
    else => 0
  }
}

// It's none unless the header names all three columns.
pub fn Header.columns(self) -> Columns? {
  Columns { distance: try @distance, tilt: try @tilt, direction: try @direction }
}

pub fn Header.name_count(self) -> Int { [@distance, @tilt, @direction].count(at => at is not none) }

pub fn Header.names_several(self) -> Bool { @name_count() >= 2 }

pub fn Header.names_first_three(self) -> Bool { @columns() is some(at) and at.come_first() }

pub fn Header.is_spaced(self) -> Bool { @separator is none }

pub fn Header.agrees_with(self, used: Columns) -> Bool {
  (@distance else used.distance) == used.distance
    and (@tilt else used.tilt) == used.tilt
    and (@direction else used.direction) == used.direction
}

// Each column's title, and how many cells the line was split into.
fn titles_in(content: Str, first_row: Str?) -> (List<Text>, Size) {
  (separator, cell_count) =
    (cells.separator_of(content), first_row.map(row => cells.split(row).size))

  // Above a row of spaces, a comma may belong to a title, as in "MD, m".
  may_have_gaps = separator is none
    or (separator == ',' and first_row is some(row) and cells.separator_of(row) is none)
  by_gaps = cells.split_at_gaps(content)
  if may_have_gaps and by_gaps.size == cell_count and not run_together(by_gaps) {
    return (by_gaps, by_gaps.size)
  }

  parts = cells.split(content)
  joined = join_titles(parts)
  is_joined = separator is none or joined.size == cell_count
  (if is_joined { joined } else { parts }, parts.size)
}

// Gaps can give a title for each cell by chance, as in "MD Azi  Inc  Tool". That only does harm if
// those titles would get the first three columns read.
fn run_together(titles: [Text]) -> Bool {
  named = Column.all.filter_map(column => some((Int(column), try choose(titles, column).0)))
  is_unheeded = named.size < 2 or (named.size == 2 and named.all(((usual, at)) => at == usual))
  is_unheeded and titles[..min(titles.size, 2)].any(title => {
    opening = title.words().list()
    opening.size >= 2
      and Column.all.count(column => opening[..2].any(word => rank(word, column) > 0)) == 2
  })
}

// In "MD Grid Azimuth Angle" or "MD ft Azi Angle", the second word is no title, and the direction
// only seems to be third.
fn has_false_second(titles: [Text], cell_count: Size?) -> Bool {
  cell_count is some(count)
    and titles.size > count
    and words_in(titles.get(1) else "") is ["true" | "grid" | "closure" | "m" | "ft"]
}

// A header that was split at its spaces has cells such as "(m)" that belong to the title before
// them.
fn join_titles(parts: [Text]) -> List<Text> {
  var titles = List<Text>()
  for cell in parts {
    if not titles.is_empty() and continues(titles[titles.size - 1], cell) {
      titles[titles.size - 1].add(" {cell}")
    } else {
      titles.push(cell)
    }
  }

  titles
}

fn continues(title: Str, cell: Str) -> Bool {
  cell.starts_with("(")
    or cell.starts_with("[")
    or (words_in(cell) == ["depth"] and words_in(title) == ["measured"])
}

const word_breaks = ascii_set(" \t()[].,_")

// What two titles share if they're the same word for word. Unlike `words_in`, it keeps the digits
// and signs that tell "Azi 1" from "Azi 2".
fn wording(title: Str) -> Text {
  title.split_in(word_breaks).filter(word => not word.is_empty()).join(" ").lower_ascii()
}

// Whether a title begins with one of the names, and has none of the words in `unless`.
fn opens_with(title: [Text], names: [Str], unless: [Str] = []) -> Bool {
  title.first() is some(first) and names.has(first) and not title.any(word => unless.has(word))
}

expect Header(1, "Well,Azimuth,Inc (deg),Depth,MD_ft", none).columns()
  == Columns { distance: 4, tilt: 2, direction: 1 }

expect Header(1, "Measured Depth (m) Incl. [deg] Azim", none).columns() == Columns {}
expect Header(1, "Depth Tilt Direction", none).columns() == Columns {}
expect Header(1, "MD Inc Temperature", none).columns() is none
