// A spreadsheet puts a title in quotes if it has a line break. This reads the break as a space.
import ./cells
import ./header { Header }
import ./line { Line }

// A line that a title has run on to is left blank, so the others keep their numbers. `run_on` has
// the numbers of those lines.
pub data Unwrapped { lines: List<Text>, run_on: List<Int> }

// `top` is how many of the lines are above the rows.
pub fn unwrap(lines: [Str], top: Size) -> Unwrapped {
  proved require top <= lines.size

  // No quote takes a row with it, or moves one.
  claim result.lines.size == lines.size
  claim every at in top..lines.size { result.lines[at] == lines[at] }

  // No line is blanked in silence.
  claim every at, line in lines {
    line.is_empty() or not result.lines[at].is_empty() or result.run_on.has(at + 1)
  }

  var unwrapped = lines.map(line => Text(line)), run_on = List<Int>(), start = 0
  while start < top {
    end = start + count_wrapped(lines[start..top])
    unwrapped[start] = lines[start..end].join(" ")
    for at in start + 1..end {
      unwrapped[at] = ""
      run_on.push(at + 1)
    }

    start = end
  }

  Unwrapped { lines: unwrapped, run_on }
}

// How many lines the first one's titles take up.
fn count_wrapped(lines: [Str]) -> Size {
  proved require not lines.is_empty()
  claim 1 <= result <= lines.size

  var count = 1, title = left_open(lines[0])
  for at in 1..lines.size {
    above = title else break
    (inside, after) = cut_at_closing(lines[at])
    if is_header(above) or is_header(inside) { break }
    rest = after else continue

    // Anything else after the quote shows that it, or the one above, is a stray.
    if rest.bytes.first() is some(next) and not parts_titles(next) { break }
    (count, title) = (at + 1, left_open(rest))
  }

  count
}

// What there is of a title that opens with a quote on this line, and doesn't close.
fn left_open(line: Str) -> Str? {
  var rest = line
  loop {
    (before, quoted) = rest.cut('"')
    rest = try quoted

    // In the middle of a word, it means inches.
    if before.bytes.last() is some(last) and not parts_titles(last) and last != '#' { continue }
    rest = cut_at_closing(rest).1 else return rest
  }
}

// Two quotes together stand for one, and don't close the title.
fn cut_at_closing(text: Str) -> (Str, Str?) {
  var from = 0
  while text[from..].find('"') is some(offset) {
    at = from + offset
    if not text[at + 1..].starts_with("\"") { return (text[..at], text[at + 1..]) }
    from = at + 2
  }

  (text, none)
}

fn parts_titles(byte: u8) -> Bool { byte == ' ' or cells.is_separator(Char(byte)) }

// Stray quotes mustn't make one title of a whole header. But "Drift Direction" is one title.
fn is_header(quoted: Str) -> Bool {
  header = Header(Line(0, quoted))
  header.name_count() >= if header.is_spaced() { 3 } else { 2 }
}
