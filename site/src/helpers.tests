import ./path { Path }
import ./plot { Point }
import ./reading { Azimuth, Distance, Reading, Tilt }
import ./survey { Survey }

pub type Row = (Distance, Tilt, Azimuth)

// The rows are on lines 1, 2, 3 and so on.
pub fn path_of(rows: [Row]) -> Path {
  Path(Survey(List.filled_by(rows.size, i => Reading {
    line: i + 1,
    distance: rows[i].0,
    tilt: rows[i].1,
    azimuth: rows[i].2,
  })))
}

// One generated stretch of hole. Whole degrees make level, vertical and opposite headings common.
pub data Leg { length: Int, tilt: Int, azimuth: Int }
  where 1 <= length <= 300 and 0 <= tilt <= 180 and 0 <= azimuth <= 360

pub fn rows_of(legs: [Leg]) -> List<Row> {
  var rows = List<Row>(), distance = 0
  for leg in legs[..min(legs.size, 300)] {
    distance += leg.length
    rows.push((Distance(distance), Tilt(leg.tilt), Azimuth(leg.azimuth)))
  }

  rows
}

// The corners of the line that an SVG path of one stroke draws.
pub fn drawn_by(svg: Str) -> List<Point> {
  numbers = svg.replace("M", " ").replace("L", " ").words().list()
    .map(word => word.to_float() else panic("that isn't a number"))
  numbers.chunks(2).list().map(pair => Point { x: pair[0], y: pair[1] })
}

// How far a point is from the nearest part of the line through some others.
pub fn gap_to(line: [Point], point: Point) -> F64 {
  var least = (point - line[0]).length()
  for i in 1..line.size {
    (along, out) = (line[i] - line[i - 1], point - line[i - 1])
    square = along.x * along.x + along.y * along.y
    if square == 0.0 { continue }
    share = ((out.x * along.x + out.y * along.y) / square).clamp(0.0, 1.0)
    least = min(least, (out - along * share).length())
  }

  least
}

// A drawing is 400 units wide, and the page never shows it wider than 520 pixels.
pub const pixel = 0.75
