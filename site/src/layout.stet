// Judges the lines of a header together, and either chooses the columns to read or refuses it.
import ./columns { Column, Columns, Tie }
import ./header { Header }

// Why the page can't tell which column is which.
pub type Doubt =
  | miscounted(titles: Size, cells: Size)
  | mixed
  | tied(Tie)
  | unnamed(Column)
  | contradicts(line: Int)

pub data Objection { line: Int, doubt: Doubt }

// `named` is the header that says which column is which. If there's none, they're the first three.
pub type Layout = accepted(named: Header?) | refused(List<Objection>)

// Whether the columns that are read are the ones that a header line gives, as far as it gives any.
spec fn is_obeyed(header: Header, named: Header?) -> Bool {
  (header.distance is none
      or header.distance == if named is some(it) { it.distance } else { some(0) })
    and (header.tilt is none or header.tilt == if named is some(it) { it.tilt } else { some(1) })
    and (header.direction is none
      or header.direction == if named is some(it) { it.direction } else { some(2) })
}

spec fn count_named(header: Header) -> Int {
  (if header.distance is none { 0 } else { 1 })
    + (if header.tilt is none { 0 } else { 1 })
    + (if header.direction is none { 0 } else { 1 })
}

spec fn is_tied(header: Header, cell_count: Size?) -> Bool {
  count_named(header) == 3
    and header.tie is not none
    and (not header.is_spaced() or header.titles.size == cell_count)
}

// `cell_count` is that of the first row, if there is one.
pub fn lay_out(headers: [Header], cell_count: Size?) -> Layout {
  // Spaces may have cut a title in two, which would shift every column after it. With another
  // separator among them, even the right number of titles may be chance.
  claim if result is :accepted(some(header)) and header.is_spaced() and cell_count is some(count) {
    (header.titles.size == count and not header.is_mixed)
      or [header.distance, header.tilt, header.direction].all(it => it is some(at) and at < 3)
  }

  claim if result is :accepted(some(header)) { headers.has(header) }

  // No line that names two columns is overruled, unless it's a caption to one that names all three.
  claim if result is :accepted(named) {
    (named is not some(it) or count_named(it) == 3) and every header in headers {
      count_named(header) < 2
        or is_obeyed(header, named)
        or (named is not none and count_named(header) == 2 and header.titles.size != cell_count)
    }
  }

  // The first three columns are only assumed if no line names all three.
  claim if result is :accepted(named) {
    every header in headers { header.columns() is none or named is not none }
  }

  // No row is read by a guess between two titles, unless a spaced header is only trusted for its
  // first three.
  claim if result is :accepted(_) and cell_count is some(count) {
    every header in headers {
      if count_named(header) == 3 and header.tie is not none {
        header.is_spaced()
          and header.titles.size != count
          and [header.distance, header.tilt, header.direction].all(it => it is some(at) and at < 3)
      }
    }
  }

  // Ties aside, nothing is refused that has its columns in the usual places, or names them all
  // clearly.
  claim if headers.all(header => count_named(header) < 2 or is_obeyed(header, none)) {
    (result is :refused(_)) == headers.any(header => is_tied(header, cell_count))
  }

  claim if headers is [only]
      and count_named(only) == 3
      and only.titles.size == cell_count
      and not only.is_mixed
      and only.tie is none {
    result == :accepted(only)
  }

  // A refusal always says which line to fix.
  claim if result is :refused(objections) {
    not objections.is_empty()
      and objections.all(objection => headers.any(header => header.line == objection.line))
  }

  named = copy headers.last_where(
    header => header.columns() is not none and miscount(header, cell_count) is none
  )
  var objections = List<Objection>()
  for done, header in headers {
    // A line with a tie lets the others off, but is refused itself.
    invariant not objections.is_empty()
      or headers[..done].all(
        it => dilemma(it, cell_count) is none and clash(it, named, cell_count) is none
      )

    found = miscount(header, cell_count)
      else dilemma(header, cell_count)
      else clash(header, named, cell_count)
    if found is some(doubt) { objections.push(Objection { line: header.line, doubt }) }
  }

  if objections.is_empty() { :accepted(named) } else { :refused(objections) }
}

fn miscount(header: Header, cell_count: Size?) -> Doubt? {
  count = try cell_count
  if header.columns() is none or not header.is_spaced() or header.names_first_three() {
    return none
  }

  if header.is_mixed { return :mixed }
  if header.titles.size == count { none } else { :miscounted(header.titles.size, count) }
}

// Where spaces may have cut a title, the rival could be just a word of it, as in "Closure Azimuth".
fn dilemma(header: Header, cell_count: Size?) -> Doubt? {
  if header.columns() is none or (header.is_spaced() and header.titles.size != cell_count) {
    return none
  }

  :tied(try header.tie)
}

// Why this line would be overruled if the rows were read as `named` says.
fn clash(header: Header, named: Header?, cell_count: Size?) -> Doubt? {
  if not header.names_several() or header.agrees_with(named?.columns() else Columns {}) {
    return none
  }

  other = named else return :unnamed(
    if header.distance is none {
      :distance
    } else if header.tilt is none {
      :tilt
    } else {
      :direction
    }
  )

  // Until its tie is settled, there's no telling whether the other line disagrees.
  if dilemma(other, cell_count) is not none { return none }

  // A caption such as "Depth from rig floor, azimuth from grid north" doesn't title the columns.
  is_caption = header.columns() is none and header.titles.size != cell_count
  if is_caption { none } else { :contradicts(other.line) }
}
