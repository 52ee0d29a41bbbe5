// How numbers and problems are put into words.
import ./arc { Sharpness }
import ./columns { Column }
import ./kinks { Verdict }
import ./layout { Doubt }
import ./location { Part }
import ./placement { Mistake }
import ./reading { Degrees, Length }
import ./sheet { Fault, Sheet }
import ./tie_in { Refusal }
import ./typed_number { Flaw }
import ./unit { Unit }

// With commas between the thousands, and no minus sign before a zero.
pub fn number(value: F64, places: Int) -> Text {
  digits = value.abs().to_fixed(places)
  (whole, fraction) = digits.cut('.')
  sign = if value < 0.0 and digits.to_float() != 0.0 { "−" } else { "" }
  grouped = (whole.to_int() else panic("a figure is finite")).with_commas()
  if fraction is some(decimals) { "{sign}{grouped}.{decimals}" } else { "{sign}{grouped}" }
}

// With all of the decimals that it has, and no more.
pub fn exact(value: Length) -> Text { F64(value).without_exponent() }

// The space doesn't break, so that a figure stays on one line with its unit.
pub fn length(value: F64, unit: Unit) -> Text { "{number(value, 1)}\u{a0}{unit.symbol}" }

pub fn per_length(unit: Unit) -> Text { "per {unit.standard_length} {unit.symbol}" }

pub fn sharpness(value: Sharpness, unit: Unit) -> Text { "{value}° {per_length(unit)}" }

// For a cell of a table or a file.
pub fn bend(value: Sharpness?) -> Text {
  if value is some(known) { "{known}" } else { "" }
}

pub fn degrees(angle: Degrees) -> Text { "{F64(angle).without_exponent()}°" }

// As in "347° (NNW)".
pub fn bearing(angle: F64) -> Text {
  "{angle.round().to_int_clamped(0, 360) % 360}° ({compass_point(angle)})"
}

// A signed figure as its size and a word, as in "200 W".
pub fn either_way(value: F64, places: Int, positive: Str, negative: Str) -> Text {
  size = number(value.abs(), places)
  if value == 0.0 { size } else { "{size} {if value > 0.0 { positive } else { negative }}" }
}

const compass_points = [
  "N", "NNE", "NE", "ENE", "E", "ESE", "SE", "SSE", "S", "SSW", "SW", "WSW", "W", "WNW", "NW",
  "NNW",
]

pub fn compass_point(bearing: F64) -> Str {
  compass_points[(bearing / 22.5).round().to_int_clamped(0, 16) % 16]
}

pub table verdict(which: Verdict) -> Str {
  :smooth  => ""
  :sharp   => "Sharp bend"
  :suspect => "Suspect"
  :rebound => "Bends back"
}

pub fn fault(what: Fault) -> Text {
  match what {
    :bad_number(column, flaw) => bad_number(column.name, flaw, beyond_column(column))
    :extra_number(3) => "There's a fourth number. Has a comma or a space cut one in two?"
    :extra_number(count) =>
      "There's a number after the table's {count} columns. Has a comma cut one in two?"
    :short_row(line) =>
      "This row has fewer numbers than the first row, on line {line}. Put - in each empty cell."
    :long_row(line) => "This row has more numbers than the first row, on line {line}. If a cell has two words, join them, or separate the cells with tabs or commas."
    :bare_hash => "This line begins with #, as a spreadsheet's errors do. If it's a comment, put a space after the #."
    :out_of_order(step) => "The distance {exact(step.reading.distance)} isn't more than the {exact(step.above.distance)} on line {step.above.line}."
    :unclear_header(doubt) => "The page can't tell which column is which. {advice(doubt)}"
  }
}

fn advice(doubt: Doubt) -> Text {
  match doubt {
    :miscounted(titles, cells) => "This header reads as {titles} titles, but the first row has {cells.with_noun("cell", "cells")}. Give each cell one title, with two or more spaces between titles and single spaces within them."
    :mixed => "This header has spaces between some titles, and a tab, comma or semicolon as well. Separate all of its titles in the same way. If this line isn't a header, remove it."
    :tied(tie) => "“{tie.first}” and “{tie.second}” could both be the {tie.column.name}. Change the title of the one you don't want to “Other”."
    :unnamed(column) => "It knows none of these titles for the {column.name}. Change that column's title to “{usual_title(column)}”. If this line isn't a header, put a # before it."
    :contradicts(line) =>
      "This header disagrees with line {line}. Remove whichever is wrong, or make them agree."
  }
}

table usual_title(column: Column) -> Str {
  :distance  => "MD"
  :tilt      => "Inc"
  :direction => "Azi"
}

table beyond_column(column: Column) -> Str {
  :distance  => "isn't from 0 to 100,000"
  :tilt      => "isn't from 0° to 180°"
  :direction => "isn't from 0° to 360°"
}

pub fn mistake(what: Mistake) -> Text {
  match what {
    :bad_number(field, flaw) => bad_number(field.noun, flaw, beyond_part(field.within))
    :refused(why) => refusal(why)
  }
}

fn refusal(why: Refusal) -> Text {
  match why {
    :at_wellhead => "A distance of 0 is the wellhead, which needs no tie-in."
    :not_first_row(some(first)) =>
      "Its distance has to be the first row's, which is {exact(first)}."
    :not_first_row(none) => "Its distance has to be the first row's, and no row has been read."
    :too_deep => "Its true depth, up or down, is more than its distance."
    :too_far => "Its straight line from the wellhead is over 1 longer than its distance."
  }
}

fn beyond_part(which: Part) -> Text {
  match which {
    :coordinates => beyond(F64(placement.largest_coordinate))
    :elevation => beyond(F64(placement.largest_elevation))
    :correction => beyond(F64(reading.largest_correction), symbol: "°")
    :tie_in => "is too large"
  }
}

fn beyond(largest: F64, symbol: Str = "") -> Text {
  "isn't from {number(-largest, 0)}{symbol} to {number(largest, 0)}{symbol}"
}

// `out_of_range` ends the sentence about a number that's beyond its limits.
fn bad_number(noun: Str, flaw: Flaw, out_of_range: Str) -> Text {
  match flaw {
    :missing => "The {noun} is missing."
    :not_a_number(cell) => "The {noun} “{shortened(cell)}” isn't a number."
    :ambiguous(cell) => "“{cell}” could be {cell.replace(",", "")} or {cell.replace(",", ".")}. Write it without the comma."
    :out_of_range(cell) => "The {noun} {shortened(cell)} {out_of_range}."
  }
}

fn shortened(cell: Str) -> Text {
  if cell.size > 20 { "{cell.first_bytes(16)}…" } else { cell }
}

// Says what was made of the text, so that a wrong guess about a header doesn't go unseen.
pub fn how_read(pasted: Sheet) -> Text {
  columns = if pasted.named is some(at) {
    "Distance, tilt and direction are from columns {at.distance + 1}, {at.tilt + 1} and {at.direction + 1}."
  } else if pasted.problems.any(problem => problem.fault is :unclear_header(_)) {
    "No rows are read until that's fixed."
  } else if pasted.headers.is_empty() {
    "Distance, tilt and direction are from the first three columns."
  } else {
    "The page can't tell the columns from that, so check that distance, tilt and direction come first."
  }

  match pasted.headers[..] {
    [] => columns
    [line] => "Line {line} is a header. {columns}"
    [first, .., last] => "Lines {first} to {last} are a header. {columns}"
  }
}

expect number(1234.56, 1) == "1,234.6" and number(-1999.96, 1) == "−2,000.0"
expect number(-0.04, 1) == "0.0" and number(500.0, 0) == "500"
expect exact(1200) == "1200" and exact(0.000001) == "0.000001"
expect [0.0, 11.0, 12.0, 225.0, 349.0].map(it => compass_point(it)) == ["N", "N", "NNE", "SW", "N"]
