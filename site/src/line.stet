// One line of the pasted text.
import csv
import ./cells

// `number` counts from 1, and `separator` is none for spaces.
pub data Line { number: Int, content: Str, separator: csv.Separator?, cells: List<Text> }

pub fn Line.new(number: Int, content: Str) -> Line {
  (separator, found) = cells.divide(content)
  Line { number, content, separator, cells: found }
}

pub fn Line.is_empty(self) -> Bool { @cells.all(cell => cell.is_empty()) }

const comment_opening = ascii_set("# ")

// A comment without the # signs and spaces that open it. Tabs are kept, since each marks off a
// cell.
pub fn Line.uncommented(self) -> Text {
  (indent, rest) = @content.cut('#')
  "{indent}{(rest else panic("a comment has a #")).trim_start_chars(comment_opening)}"
}
