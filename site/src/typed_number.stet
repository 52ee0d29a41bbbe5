// Reads a number that a person has typed or pasted, and says what's wrong with one that can't be
// used. Whoever asks adds whose number it was.
import ./cells
import ./reading { Azimuth, Degrees, Distance, Length, Tilt }

pub type Flaw =
  | missing
  | not_a_number(cell: Text)
  | ambiguous(cell: Text)
  | out_of_range(cell: Text)

// All that differs between the places where a number is typed. Where it may be in the thousands,
// "1,250" could mean two things.
pub table Notation | has_thousands: Bool | has_sign_and_millions: Bool {
  angle            | false               | false
  distance         | true                | false
  location         | true                | true
}

fn read(cell: Str, notation: Notation) -> F64 {
  if cell.is_empty() { fail Flaw.missing }

  // A sign comes off first, or it would count as a digit and "-125,000" would pass for -125.
  (is_negative, digits) = if notation.has_sign_and_millions {
    split_sign(cell)
  } else {
    (false, cell)
  }

  if notation.has_thousands and cells.is_ambiguous(digits) { fail Flaw.ambiguous(cell) }
  found = if notation.has_sign_and_millions {
    cells.number(without_millions(digits))
  } else {
    cells.number(digits)
  }

  size = found else fail Flaw.not_a_number(cell)
  if is_negative { -size } else { size }
}

pub fn length(cell: Str, notation: Notation) -> Length {
  Length.from_float(read(cell, notation), :half_even) else fail Flaw.out_of_range(cell)
}

fn degrees(cell: Str) -> Degrees {
  Degrees.from_float(read(cell, :angle), :half_even) else fail Flaw.out_of_range(cell)
}

pub fn distance(cell: Str) -> Distance {
  Distance.of(length(cell, :distance)) else fail Flaw.out_of_range(cell)
}

pub fn tilt(cell: Str) -> Tilt { Tilt.of(degrees(cell)) else fail Flaw.out_of_range(cell) }

pub fn azimuth(cell: Str) -> Azimuth { Azimuth.of(degrees(cell)) else fail Flaw.out_of_range(cell) }

// The page's own minus sign counts too. Two signs are left on, since they make no number.
fn split_sign(cell: Str) -> (Bool, Str) {
  after_minus = cell.strip_prefix("-") else cell.strip_prefix("−")
  rest = after_minus else cell.strip_prefix("+") else cell
  if rest.bytes.first() is some('-' | '+') {
    (false, cell)
  } else {
    (after_minus is not none, rest)
  }
}

// A northing is long enough for a second comma, as in "7,098,765.1", which no distance has.
fn without_millions(digits: Str) -> Text {
  groups = digits.cut('.').0.split(',').list()
  is_grouped = groups.size == 3 and 1 <= groups[0].size <= 3 and groups[1..].all(it => it.size == 3)
  if is_grouped and digits.split(',').list().size == 3 { digits.replace(",", "") } else { digits }
}
