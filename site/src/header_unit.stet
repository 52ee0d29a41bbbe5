// Finds the unit that a header gives for the distances: in the distance's title, or else in a line
// of units just below.
import ./cells { words_in }
import ./header { Header }
import ./line { Line }
import ./unit { Unit }

// What a depth is measured from, or along, as in "ftKB".
const datums: [Str] = ["kb", "rkb", "rt", "df", "gl", "md"]

// `above` and `comments` are the lines before the first row, which the headers are among. Only
// those that name the most columns have a say, and the lowest of them comes first.
pub fn find(headers: [Header], above: [Line], comments: [Line]) -> Unit? {
  titled = headers.filter(header => distance_title(header) is not none)
  most = try titled.map(header => header.name_count()).max()
  best = titled.filter(header => header.name_count() == most)
  if best.filter_map(header => in_header(header)).last() is some(unit) { return unit }

  // Where no title is known, the last of these may be the line of units itself.
  best[max(best.size - 2, 0)..].filter_map(header => in_line_below(header, above, comments)).last()
}

// It's the first column's if no title is known for the distance. It's none for a caption, such as
// "Rig floor 30 ft", which a line may be if it names one column at most.
fn distance_title(header: Header) -> Str? {
  titles = header.titles
  title = try titles.get(header.distance else 0)
  if header.names_several() { return title }
  has_three = titles.size >= 3 and titles[..3].all(it => not words_in(it).is_empty())
  is_title = (header.distance is not none or has_three)
    and not cells.has_digit(title)
    and titles.all(it => cells.number(it) is none)
  if is_title { title } else { none }
}

// In a line that names no column, only brackets tell a unit from the start of "M Smith".
fn in_header(header: Header) -> Unit? {
  title = try distance_title(header)
  if header.name_count() > 0 or title.has('(') or title.has('[') { in_title(title) } else { none }
}

fn in_title(title: Str) -> Unit? {
  found = words_in(title).filter_map(word => named_by(word))
  if found.has(:feet) { :feet } else { found.first() }
}

fn named_by(word: Str) -> Unit? {
  if word is "feet" | "usft" { return :feet }
  if word is "metres" | "meters" { return :metres }
  Unit.all.first_where(
    unit => word == unit.symbol
      or datums.any(datum => word == "{unit.symbol}{datum}" or word == "{datum}{unit.symbol}")
  )
}

fn in_line_below(header: Header, above: [Line], comments: [Line]) -> Unit? {
  // Under a header that's behind a #, the line of units may be behind one too.
  is_behind = comments.any(line => line.number == header.line)
  var lines: List<Line> = if is_behind { above + comments } else { above }
  lines.sort_by(line => line.number)
  at = try lines.find_where(line => line.number == header.line)
  below = (try lines.get(at + 1)).content.replace("#", " ")
  cell = try cell_under_distance(header, lines[at].content, below)
  if is_only_a_unit(cell) { in_title(cell) } else { none }
}

// A caption such as "Rig floor 30 ft" isn't a line of units.
fn is_only_a_unit(cell: Str) -> Bool {
  is_known =
    words_in(cell).all(word => named_by(word) is not none or datums.has(word) or word == "depth")
  not cells.has_digit(cell) and (is_known or cell.starts_with("(") or cell.starts_with("["))
}

// `own` is the header's line, and `below` is the next.
fn cell_under_distance(header: Header, own: Str, below: Str) -> Text? {
  (separator, row) = cells.divide(below)
  (at, by_gaps) = (header.distance else 0, cells.split_at_gaps(below))
  if by_gaps.size == header.titles.size and row.size != header.titles.size { return by_gaps[at] }
  if separator is not none or row.size == header.titles.size { return row.get(at) }

  // Spaces leave no trace of a column that has no unit, so this goes by what lines up.
  title = try distance_title(header)
  start = try own.bytes.find_bytes(title.cut(' ').0)
  var next = 0
  for word in below.split(' ') {
    if not word.is_empty() and next < start + title.size and start < next + word.size {
      return word
    }

    next += word.size + 1
  }

  none
}

expect ["MD_ft", "MD (FtRKB)", "Depth (MDft)", "MD, feet"].all(title => in_title(title) == :feet)
expect ["MD", "Depth (left)", "MD (mm)", "MD (km)"].all(title => in_title(title) is none)
