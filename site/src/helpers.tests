import ./path { Path }
import ./reading { Azimuth, Distance, Reading, Tilt }
import ./survey { Survey }

pub type Row = (Distance, Tilt, Azimuth)

// The rows are on lines 1, 2, 3 and so on.
pub fn path_of(rows: [Row]) -> Path {
  Path(Survey(List.filled_by(rows.size, i => Reading {
    line: i + 1,
    distance: rows[i].0,
    tilt: rows[i].1,
    azimuth: rows[i].2,
  })))
}

// One generated stretch of hole. Whole degrees make level, vertical and opposite headings common.
pub data Leg { length: Int, tilt: Int, azimuth: Int }
  where 1 <= length <= 300 and 0 <= tilt <= 180 and 0 <= azimuth <= 360

pub fn rows_of(legs: [Leg]) -> List<Row> {
  var rows = List<Row>(), distance = 0
  for leg in legs[..min(legs.size, 300)] {
    distance += leg.length
    rows.push((Distance(distance), Tilt(leg.tilt), Azimuth(leg.azimuth)))
  }

  rows
}
