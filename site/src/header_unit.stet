// Reads the unit that a header gives for the distances.
import ./cells { words_in }
import ./columns { Header }
import ./unit { Unit }

// What a depth is measured from, or along, as in "ftKB".
const datums: [Str] = ["kb", "rkb", "rt", "df", "gl", "md"]

// In a line that names no column, only brackets tell a unit from the start of "M Smith".
pub fn in_header(header: Header) -> Unit? {
  title = try header.distance_title
  if header.name_count() > 0 or title.has('(') or title.has('[') { in_title(title) } else { none }
}

fn in_title(title: Str) -> Unit? {
  found = words_in(title).filter_map(word => named_by(word))
  if found.has(:feet) { :feet } else { found.first() }
}

fn named_by(word: Str) -> Unit? {
  if word is "feet" | "usft" { return :feet }
  if word is "metres" | "meters" { return :metres }
  Unit.all.first_where(
    unit => word == unit.symbol
      or datums.any(datum => word == "{unit.symbol}{datum}" or word == "{datum}{unit.symbol}")
  )
}

// `above` is the header's own line, and `below` is the next.
pub fn in_line_below(header: Header, above: Str, below: Str) -> Unit? {
  cell = try cell_under_distance(header, above, below)
  if is_only_a_unit(cell) { in_title(cell) } else { none }
}

// A caption such as "Rig floor 30 ft" isn't a line of units.
fn is_only_a_unit(cell: Str) -> Bool {
  is_known =
    words_in(cell).all(word => named_by(word) is not none or datums.has(word) or word == "depth")
  not cells.has_digit(cell) and (is_known or cell.starts_with("(") or cell.starts_with("["))
}

fn cell_under_distance(header: Header, above: Str, below: Str) -> Text? {
  (separator, row) = cells.divide(below)
  (at, by_gaps) = (header.distance else 0, cells.split_at_gaps(below))
  if by_gaps.size == header.title_count and row.size != header.title_count { return by_gaps[at] }
  if separator is not none or row.size == header.title_count { return row.get(at) }

  // Spaces leave no trace of a column that has no unit, so this goes by what lines up.
  title = try header.distance_title
  start = try above.bytes.find_bytes(title.cut(' ').0)
  var next = 0
  for word in below.split(' ') {
    if not word.is_empty() and next < start + title.size and start < next + word.size {
      return word
    }

    next += word.size + 1
  }

  none
}

expect ["MD_ft", "MD (FtRKB)", "Depth (MDft)", "MD, feet"].all(title => in_title(title) == :feet)
expect ["MD", "Depth (left)", "MD (mm)", "MD (km)"].all(title => in_title(title) is none)
