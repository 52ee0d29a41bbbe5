// One line of the pasted text, and what kind of line it is.
import csv
import ./cells
import ./header { Header }

// `number` counts from 1, and `separator` is none for spaces.
pub data Line { number: Int, content: Str, separator: csv.Separator?, cells: List<Text> }

pub fn Line.new(number: Int, content: Str) -> Line {
  (separator, found) = cells.divide(content)
  Line { number, content, separator, cells: found }
}

// A `bare_hash` line opens with a # that no comment would. It's named as a bad row, since it may be
// a spreadsheet's error. But it may be a caption too, so it never counts as the first row.
pub type Kind = blank | comment | header | row | bare_hash

// Where a line stands. The first row ends the header.
pub type Region = before_first_row | after_first_row

pub fn Line.kind(self, region: Region) -> Kind {
  is_above = region == :before_first_row
  match opening_of(@content) {
    :comment => return :comment
    :bare_hash => {
      is_caption = is_above and not cells.splits_into_two_numbers(@content)
      return if is_caption { :comment } else { :bare_hash }
    }

    // A header may begin with a column of row numbers, whose title is a #.
    :lone_hash => {
      least_named = if is_above { 2 } else { 3 }
      if Header(self).name_count() < least_named { return :comment }
    }
    :cell => if @cells.all(cell => cell.is_empty()) { return :blank }
  }

  if is_above and @is_text() { :header } else { :row }
}

// How a line opens. A `lone_hash` has a separator after it, a `comment` has a space, a digit or
// nothing, and a `bare_hash` has anything else, as in "#SPILL!", "#WERT!" and "######".
type Opening = cell | comment | lone_hash | bare_hash

// What a spreadsheet puts in a cell whose formula has failed. These are read like any other cell.
// There are too many others to list.
const known_errors: [Str] = ["#N/A", "#REF!", "#VALUE!", "#DIV/0!", "#NAME?", "#NUM!", "#NULL!"]

pub fn begins_with_known_error(content: Str) -> Bool {
  known_errors.any(error => content.trim().starts_with(error))
}

fn opening_of(content: Str) -> Opening {
  rest = content.trim().strip_prefix("#") else return :cell
  if begins_with_known_error(content) { return :cell }
  match rest.bytes.first() {
    none | some(' ' | '0'..='9') => :comment
    some(next) if cells.is_separator(Char(next)) => :lone_hash
    else => :bare_hash
  }
}

// A title may have a number in it, as "Well 7" has. Two numbers make a row, even a mistyped one.
fn Line.is_text(self) -> Bool {
  @cells.first() is some(first)
    and cells.number(first) is none
    and @cells.count(cell => cells.number(cell) is not none) < 2
    and not begins_with_figures(@content)
}

// Whether its first two words are numbers, or its first three each begin with a digit, as in
// "30m 2deg 45deg". A word may end at any kind of space or separator, even one that cells don't.
fn begins_with_figures(content: Str) -> Bool {
  spaced = cells.respaced(content.replace("|", " "))
  found = spaced.words().list()
  (found.size >= 2 and found[..2].all(word => cells.number(word) is not none))
    or (found.size >= 3 and found[..3].all(word => word[0].is_digit()))
}

const comment_opening = ascii_set("# ")

// A comment without the # signs and spaces that open it. Tabs are kept, since each marks off a
// cell.
pub fn Line.uncommented(self) -> Text {
  (indent, rest) = @content.cut('#')
  "{indent}{(rest else panic("a comment has a #")).trim_start_chars(comment_opening)}"
}

expect not ["58-32", "58-32 surveyed 2024-01-05", "Jan 7, 2024 10:30"].any(begins_with_figures)
