import ./path { Path, Station }
import ./plot { Point }
import ./reading { Azimuth, Correction, Distance, Reading, Tilt }
import ./survey { Survey }
import ./tie_in { TieIn }

pub type Row = (Distance, Tilt, Azimuth)

// The rows are on lines 1, 2, 3 and so on.
pub fn path_of(rows: [Row], correction: Correction = 0, tie_in: TieIn? = none) -> Path {
  survey = Survey(List.filled_by(rows.size, i => Reading {
    line: i + 1,
    distance: rows[i].0,
    tilt: rows[i].1,
    azimuth: rows[i].2,
  }))

  Path(survey, correction, tie_in)
}

pub fn last_station(rows: [Row]) -> Station { path_of(rows).stations[rows.size - 1] }

// One generated stretch of hole. Whole degrees make level, vertical and opposite headings common.
pub data Leg { length: Int, tilt: Int, azimuth: Int }
  where 1 <= length <= 300 and 0 <= tilt <= 180 and 0 <= azimuth <= 360

pub fn rows_of(legs: [Leg]) -> List<Row> {
  var rows = List<Row>(), distance = 0
  for leg in legs[..min(legs.size, 300)] {
    distance += leg.length
    rows.push((Distance(distance), Tilt(leg.tilt), Azimuth(leg.azimuth)))
  }

  rows
}

// The points of an SVG path that's made of M, L and Q, or of a transform that's one translate.
pub fn points_in(svg: Str) -> List<Point> {
  var text = Text(svg)
  for mark in ["translate(", ")", "h0", "M", "L", "Q"] { text = text.replace(mark, " ") }
  numbers = text.words().list().map(word => word.to_float() else panic("that isn't a number"))
  numbers.chunks(2).list().map(pair => Point { x: pair[0], y: pair[1] })
}

// Points along an SVG path of one M and its Qs, so close that the line through them is within 0.05
// of what a browser draws.
pub fn drawn_by(svg: Str) -> List<Point> {
  given = points_in(svg)
  var points: List<Point> = [given[0]]
  for i in 1..given.size by 2 {
    (start, corner, end) = (given[i - 1], given[i], given[i + 1])
    bulge = (start + end - corner * 2.0).length() / 4.0
    steps = (bulge / 0.05).sqrt().ceil().to_int_clamped(1, 1000)
    for step in 1..=steps {
      t = F64(step) / F64(steps)
      points.push(start * (1.0 - t).powi(2) + corner * (2.0 * t * (1.0 - t)) + end * t.powi(2))
    }
  }

  points
}

// How far a point is from the nearest part of the line through some others.
pub fn gap_to(line: [Point], point: Point) -> F64 {
  var least = (point - line[0]).length()
  for i in 1..line.size {
    (along, out) = (line[i] - line[i - 1], point - line[i - 1])
    square = along.x * along.x + along.y * along.y
    if square == 0.0 { continue }
    share = ((out.x * along.x + out.y * along.y) / square).clamp(0.0, 1.0)
    least = min(least, (out - along * share).length())
  }

  least
}

// A drawing is 400 units wide, and the page never shows it wider than 520 pixels.
pub const pixel = 0.75
