// Works out from a survey's header which column holds what.
import ./cells
import ./unit { Unit }

pub type Field = distance | tilt | direction

// Each is a position among a row's cells. `unit` is the one that the header gives for distance.
pub data Columns { distance: Size = 0, tilt: Size = 1, direction: Size = 2, unit: Unit? = none }

// A line above the rows, and where it puts each column that it names. `width` is how many cells it
// was split into, of which several may make one title.
pub data Header {
  line: Int,
  distance: Size?,
  tilt: Size?,
  direction: Size?,
  unit: Unit?,
  title_count: Size,
  width: Size,
  is_spaced: Bool,
}

const directions: [Str] = ["az", "azi", "azm", "azim", "azimuth", "direction", "dir", "bearing"]
const tilts: [Str] = ["inc", "incl", "inclination", "tilt", "drift", "dev", "devi", "deviation"]

// Later in a title, these say that its column isn't the distance, as in "Depth (TVD)".
const not_distances: [Str] = ["tvd", "tvdss", "vertical", "temp", "temperature", "pressure"]

pub fn Header.new(line: Int, content: Str, first_row: Str?) -> Header {
  (titles, width) = titles_in(content, first_row)

  // A plain "Depth" is only taken for the distance if there's no better name, since a survey that
  // has both means the vertical depth by it.
  distance = find(titles, ["md", "measured", "distance"], unless: not_distances)
    else find(titles, ["depth", "dept"], unless: not_distances)
  Header {
    line,
    distance,
    tilt: find(titles, tilts, unless: directions),
    direction: find(titles, directions) else titles.find_where(is_true_or_grid_direction),
    unit: if distance is some(at) { unit_in(titles[at]) } else { none },
    title_count: titles.size,
    width,
    is_spaced: cells.separator_of(content) is none,
  }
}

// It's none unless the header names all three columns.
pub fn Header.columns(self) -> Columns? {
  Columns { distance: try @distance, tilt: try @tilt, direction: try @direction, unit: @unit }
}

pub fn Header.names_several(self) -> Bool {
  (@distance is not none and (@tilt is not none or @direction is not none))
    or (@tilt is not none and @direction is not none)
}

fn Header.agrees_with(self, used: Columns) -> Bool {
  (@distance else used.distance) == used.distance
    and (@tilt else used.tilt) == used.tilt
    and (@direction else used.direction) == used.direction
}

// Why the page can't tell which column is which.
pub type Doubt = miscounted(titles: Size, cells: Size) | unnamed(Field) | contradicts(line: Int)

pub data Refusal { line: Int, doubt: Doubt }

// `named` is the header that says which column is which. If there's none, they're the first three.
pub type Layout = accepted(named: Header?) | refused(List<Refusal>)

// Whether the columns that are read are the ones that a header line gives, as far as it gives any.
spec fn is_obeyed(header: Header, named: Header?) -> Bool {
  (header.distance is none
      or header.distance == if named is some(it) { it.distance } else { some(0) })
    and (header.tilt is none or header.tilt == if named is some(it) { it.tilt } else { some(1) })
    and (header.direction is none
      or header.direction == if named is some(it) { it.direction } else { some(2) })
}

spec fn count_named(header: Header) -> Int {
  (if header.distance is none { 0 } else { 1 })
    + (if header.tilt is none { 0 } else { 1 })
    + (if header.direction is none { 0 } else { 1 })
}

// `cell_count` is that of the first row, if there is one.
pub fn lay_out(headers: [Header], cell_count: Size?) -> Layout {
  // Spaces may have cut a title in two, which would shift every column after it.
  claim if result is :accepted(some(header)) and header.is_spaced and cell_count is some(count) {
    header.title_count == count
      or [header.distance, header.tilt, header.direction].all(it => it is some(at) and at < 3)
  }

  claim if result is :accepted(some(header)) { headers.has(header) }

  // No line that names two columns is overruled, unless it's a caption to one that names all three.
  claim if result is :accepted(named) {
    (named is not some(it) or count_named(it) == 3) and every header in headers {
      count_named(header) < 2
        or is_obeyed(header, named)
        or (named is not none and count_named(header) == 2 and header.title_count != cell_count)
    }
  }

  // Nothing is refused for having its columns in the usual places, or for naming them all clearly.
  claim if headers.all(header => count_named(header) < 2 or is_obeyed(header, none)) {
    result is :accepted(_)
  }

  claim if headers is [only] and count_named(only) == 3 and only.title_count == cell_count {
    result == :accepted(only)
  }

  // A refusal always says which line to fix.
  claim if result is :refused(refusals) {
    not refusals.is_empty()
      and refusals.all(refusal => headers.any(header => header.line == refusal.line))
  }

  named = headers.last_where(
    header => header.columns() is not none and header.miscount(cell_count) is none
  )
  var refusals = List<Refusal>()
  for header in headers {
    if (header.miscount(cell_count) else header.clash(named, cell_count)) is some(doubt) {
      refusals.push(Refusal { line: header.line, doubt })
    }
  }

  if refusals.is_empty() { :accepted(named) } else { :refused(refusals) }
}

fn Header.miscount(self, cell_count: Size?) -> Doubt? {
  (at, count) = (try @columns(), try cell_count)
  come_first = at.distance < 3 and at.tilt < 3 and at.direction < 3
  if not @is_spaced or @title_count == count or come_first { return none }
  :miscounted(@title_count, count)
}

// Why this line would be overruled if the rows were read as `named` says.
fn Header.clash(self, named: Header?, cell_count: Size?) -> Doubt? {
  if not @names_several() or @agrees_with(named?.columns() else Columns {}) { return none }
  other = named else return :unnamed(
    if @distance is none { :distance } else if @tilt is none { :tilt } else { :direction }
  )

  // A caption such as "Depth from rig floor, azimuth from grid north" doesn't title the columns.
  is_caption = @columns() is none and @title_count != cell_count
  if is_caption { none } else { :contradicts(other.line) }
}

// Each column's title, as its words in lower case, and how many cells the line was split into.
fn titles_in(content: Str, first_row: Str?) -> (List<List<Text>>, Size) {
  (separator, cell_count) =
    (cells.separator_of(content), first_row.map(row => cells.split(row).size))

  // Above a row of spaces, a comma may belong to a title, as in "MD, m".
  may_have_gaps = separator is none
    or (separator == ',' and first_row is some(row) and cells.separator_of(row) is none)
  by_gaps = cells.split_at_gaps(content)
  if may_have_gaps and by_gaps.size == cell_count {
    return (by_gaps.map(cell => words_in(cell)), by_gaps.size)
  }

  parts = cells.split(content)
  joined = join_titles(parts)
  is_joined = separator is none or joined.size == cell_count
  (if is_joined { joined } else { parts.map(cell => words_in(cell)) }, parts.size)
}

// A header that was split at its spaces has cells such as "(m)" that belong to the title before
// them.
fn join_titles(parts: [Text]) -> List<List<Text>> {
  var titles = List<List<Text>>()
  for cell in parts {
    words = words_in(cell)
    if not titles.is_empty() and continues(titles[titles.size - 1], cell) {
      titles[titles.size - 1].append(words)
    } else {
      titles.push(words)
    }
  }

  titles
}

fn continues(title: [Text], cell: Str) -> Bool {
  cell.starts_with("(")
    or cell.starts_with("[")
    or (title == ["measured"] and words_in(cell) == ["depth"])
}

fn words_in(cell: Str) -> List<Text> {
  var letters = ""
  for c in cell.lower_ascii().chars {
    letters.push_char(if c is 'a'..='z' { c } else { ' ' })
  }

  letters.words().list().map(word => Text(word))
}

// The first title that begins with one of the names, and has none of the words in `unless`.
fn find(titles: [List<Text>], names: [Str], unless: [Str] = []) -> Size? {
  titles.find_where(
    title => title.first() is some(first)
      and is_among(first, names)
      and not title.any(word => is_among(word, unless))
  )
}

fn is_among(word: Str, names: [Str]) -> Bool { names.any(name => name == word) }

fn is_true_or_grid_direction(title: List<Text>) -> Bool {
  title is ["true" | "grid", word, ..] and is_among(word, directions)
}

fn unit_in(title: [Text]) -> Unit? {
  if title.any(word => word is "ft" | "feet" | "usft") { return :feet }
  if title.any(word => word is "m" | "metres" | "meters") { :metres } else { none }
}

expect Header(1, "Well,Azimuth,Inc (deg),Depth,MD_ft", none).columns()
  == Columns { distance: 4, tilt: 2, direction: 1, unit: :feet }

expect Header(1, "Measured Depth (m) Incl. [deg] Azim", none).columns() == Columns { unit: :metres }
expect Header(1, "Depth Tilt Direction", none).columns() == Columns {}
expect Header(1, "MD Inc Temperature", none).columns() is none
