// Splits a pasted line into cells, and reads the numbers in them as people write them.
import csv

// Without byte order marks, and with a space for each kind of no-break space.
pub fn plain(text: Str) -> Text {
  text
    .replace("\u{feff}", "")
    .replace("\u{a0}", " ")
    .replace("\u{202f}", " ")
    .replace("\u{2007}", " ")
}

// Tabs come from spreadsheets, and semicolons and commas from CSV files.
const separators: [csv.Separator] = ['\t', ';', ',']

pub fn is_separator(c: Char) -> Bool { separators.any(separator => Char(separator) == c) }

// A line that has no separator is split at its spaces, as a report's is.
const ways_to_split: List<csv.Separator?> = separators.map(separator => some(separator)) + [none]

pub fn split(line: Str) -> List<Text> { divide(line).1 }

pub fn separator_of(line: Str) -> csv.Separator? { divide(line).0 }

pub fn divide(line: Str) -> (csv.Separator?, List<Text>) {
  likeliest = likeliest_separator(line)
  row = split_by(line, likeliest)
  if has_two_numbers(row) { return (likeliest, row) }

  // In "0 15 45 tie-in, gyro" the comma belongs to the remark, and the spaces separate the cells.
  // A tab is always the likeliest, so that's been tried.
  for other in ways_to_split[1..] {
    other_row = split_by(line, other)
    if has_reading(other_row) { return (other, other_row) }
  }

  (likeliest, row)
}

// It stops at the second, since every row is asked and some are wide.
fn has_two_numbers(row: [Text]) -> Bool {
  first = row.find_where(cell => number(cell) is not none) else return false
  row[first + 1..].any(cell => number(cell) is not none)
}

// A row whose distance is an error has too few numbers for `divide` to be sure of its separator.
pub fn splits_into_two_numbers(line: Str) -> Bool {
  claim result or split(line).count(cell => number(cell) is not none) < 2

  ways_to_split.any(
    separator => split_by(line, separator).count(cell => number(cell) is not none) >= 2
  )
}

// Whether two numbers come just before a third, or before the blank of a vertical row's direction.
fn has_reading(row: [Text]) -> Bool {
  for at in 2..row.size {
    is_direction = row[at] is "" | "-" or number(row[at]) is not none
    if is_direction and row[at - 2..at].all(cell => number(cell) is not none) { return true }
  }

  false
}

fn split_by(line: Str, separator: csv.Separator?) -> List<Text> {
  if separator is some(it) { split_at(line, it) } else { words(line) }
}

fn likeliest_separator(line: Str) -> csv.Separator? {
  if line.has('\t') { return '\t' }
  if line.has(';') { return ';' }
  if not line.has(',') or has_dash_among_decimals(line) { return none }

  // In "30,5 1,2 45,0" the commas are decimal marks, and splitting at them leaves "5 1".
  by_commas = split_at(line, ',')
  if by_commas.size > 1 and not by_commas.any(is_several_numbers) { ',' } else { none }
}

// Whether the numbers that open a line have both a dash and a decimal comma among them, as in
// "30,5 - 2 45,0". A word such as "30," is from a CSV.
fn has_dash_among_decimals(line: Str) -> Bool {
  if not line.contains("- ") and not line.ends_with(" -") { return false }
  found = words(line)
  end = found.find_where(
    word => word != "-" and (number(word) is none or word.starts_with(",") or word.ends_with(","))
  )
  opening = found[..(end else found.size)]
  opening.has("-") and opening.any(word => word.has(','))
}

// The line with only spaces between its words. The space after a comma doesn't make a wide gap.
pub fn respaced(line: Str) -> Text {
  var spaced = ""
  for c in line.replace(", ", " ").replace("; ", " ").chars {
    spaced.push_char(if c.is_space() or is_separator(c) { ' ' } else { c })
  }

  spaced
}

// The parts of a line between its gaps of two or more spaces.
pub fn split_at_gaps(line: Str) -> List<Text> {
  line.split_text("  ").map(part => Text(part.trim())).filter(part => not part.is_empty())
}

fn split_at(line: Str, separator: csv.Separator) -> List<Text> {
  // A line with a stray quote isn't CSV, but its numbers can still be read.
  rows = csv.rows(line, separator) catch _ {
    [line.split(separator).list().map(cell => Text(cell))]
  }

  rows.flat_map(row => row.map(cell => Text(cell.trim())))
}

fn words(line: Str) -> List<Text> { line.words().list().map(word => Text(word)) }

// Its runs of letters, in lower case, so "MD_ft (2)" has "md" and "ft".
pub fn words_in(cell: Str) -> List<Text> {
  var letters = ""
  for c in cell.lower_ascii().chars {
    letters.push_char(if c is 'a'..='z' { c } else { ' ' })
  }

  letters.words().list().map(word => Text(word))
}

fn is_several_numbers(cell: Text) -> Bool {
  words(cell).size > 1 and words(cell).all(word => number(word) is not none)
}

// Takes a decimal point or a decimal comma, "1,250.5", and a degree sign.
pub fn number(cell: Str) -> F64? {
  digits = cell.strip_suffix("°") else cell
  (whole, fraction) = digits.cut('.')
  plain = if fraction is not none and is_in_thousands(whole) {
    digits.replace(",", "")
  } else {
    digits.replace(",", ".")
  }

  value = try plain.to_float()
  if value.is_finite() { value } else { none }
}

pub fn has_digit(cell: Str) -> Bool { cell.bytes.any(byte => byte.is_digit()) }

// "1,250" is over a thousand in some countries, and one and a quarter in others.
pub fn is_ambiguous(cell: Str) -> Bool { not cell.has('.') and is_in_thousands(cell) }

fn is_in_thousands(digits: Str) -> Bool {
  (first, some(rest)) = digits.cut(',') else return false
  1 <= first.size <= 3 and first[0] != '0' and rest.size == 3
}

expect split("30\t1.5\t\t45") == ["30", "1.5", "", "45"]
expect split("30,5; 1,2; 45") == ["30,5", "1,2", "45"]
expect split("30, 1.5, 45, lost mud") == ["30", "1.5", "45", "lost mud"]
expect split("  30,5   1,2 45,0") == ["30,5", "1,2", "45,0"]
expect split(`"1,250.5",2,3`) == ["1,250.5", "2", "3"]
expect split(`30,1,45,9" casing`) == ["30", "1", "45", `9" casing`]
expect split("300 0 - vertical, assumed") == ["300", "0", "-", "vertical,", "assumed"]
expect split("Well 7, rig 12") == ["Well 7", "rig 12"]
expect split("12 01 2024\t30\t1") == ["12 01 2024", "30", "1"]
expect split_at_gaps("   MD  Course Length     Inc ") == ["MD", "Course Length", "Inc"]

expect number("12,5°") == 12.5 and number("1,250.5") == 1250.5 and number("1e3") == 1000.0
expect ["", "x", "1.2.3", "1,2.5", "NaN", "inf", "1e999"].all(cell => number(cell) is none)
expect is_ambiguous("1,250") and not ["0,250", "1250,000", "1,25"].any(is_ambiguous)
