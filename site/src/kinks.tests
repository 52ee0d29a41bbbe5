import ./helpers { Leg, Row, path_of, rows_of }
import ./reading { Azimuth, Correction, Distance, Tilt }
import ./tie_in { TieIn }

const gauge = Gauge { limit: 5, standard_length: 30 }

// A letter for each row: . is smooth, # is sharp, S is suspect and r is a rebound.
fn sketch(rows: [Row]) -> Text {
  letters = judge_all(path_of(rows), gauge).map(verdict => match verdict {
    :smooth => "."
    :sharp => "#"
    :suspect => "S"
    :rebound => "r"
  })

  letters.join("")
}

// Readings every 30 m, all in one compass direction.
fn tilts(values: [Tilt]) -> List<Row> {
  List.filled_by(values.size, i => (Distance(i * 30), values[i], Azimuth(45)))
}

fn azimuths(values: [Azimuth]) -> List<Row> {
  List.filled_by(values.size, i => (Distance(i * 30), Tilt(60), values[i]))
}

test "one stray tilt or direction is suspect, and its neighbours aren't" {
  expect sketch(tilts([20, 20, 20, 32, 20, 20])) == "...Sr."
  expect sketch(azimuths([47, 47, 74, 47, 47])) == "..Sr."
}

test "a stray reading is found in the middle of a steady curve" {
  expect sketch(tilts([10, 13, 16, 9, 22, 25, 28])) == "...Sr.."
  expect sketch(tilts([10, 13, 16, 26, 22, 25, 28])) == "...S..."
}

test "a spike is found on a curve that's itself over the limit" {
  expect sketch(tilts([0, 7, 14, 61, 28, 35])) == ".##Sr#"
}

test "a real corner is sharp but not suspect, though leaving out a row would halve its sharpness" {
  expect sketch(tilts([10, 10, 10, 18, 18, 18])) == "...#.."
}

test "two stray readings in a row aren't isolated, so neither is blamed" {
  expect sketch(tilts([20, 20, 35, 35, 20, 20])) == "..#.#."
}

test "the good reading between two stray ones isn't blamed" {
  expect sketch(tilts([20, 20, 35, 20, 35, 20, 20])) == "..####."
}

test "two stray readings that are well apart are both found" {
  expect sketch(tilts([20, 20, 35, 20, 20, 35, 20, 20])) == "..Sr.Sr."
}

test "a small error shows when its reading is close to another" {
  expect sketch([(0, 20, 0), (30, 20, 0), (33, 22, 0), (63, 20, 0), (93, 20, 0)]) == "..S.."
}

test "crossing north is no kink, and nor is a wandering compass in a vertical hole" {
  expect sketch(azimuths([357, 359, 1, 359, 1, 3])) == "......"
  expect sketch([(0, 0, 0), (30, 0.4, 10), (60, 0.3, 200), (90, 0.4, 20)]) == "...."
}

test "a bend of exactly the limit is smooth" {
  expect sketch(tilts([0, 5, 10, 15, 20, 25, 30.01])) == "......#"
}

test "the ends of the well have a neighbour on one side only, so they're never suspect" {
  expect sketch(tilts([20, 20, 20, 40])) == "...#"
  expect sketch(tilts([40, 20, 20, 20])) == ".#.."
  expect sketch([]) == "" and sketch([(0, 9, 9)]) == "."
}

test "the first reading underground has the wellhead for its neighbour" {
  expect sketch([(30, 15, 0), (60, 0, 0), (90, 0, 0)]) == "Sr."
}

test "a large spike anywhere on a gentle curve is the only suspect" {
  (at, rate, spike) = (each(1..9), each(0..4), each(-15, 15, 60))
  values = List.filled_by(10, i => Tilt(20 + i * rate + (if i == at { spike } else { 0 })))
  expect sketch(tilts(values)) == ".".repeat(at) + "Sr" + ".".repeat(8 - at)
}

test "the path for comparison has every other reading, and no kink" {
  without = path_without(path_of(tilts([20, 20, 32, 20])), [3])
  expect without.readings().map(reading => reading.line) == [1, 2, 4]
  expect judge_all(without, gauge) == [:smooth, :smooth, :smooth]
}

// In one vertical plane, a bend is just a change of tilt, so the rule in the README can be worked
// out in whole numbers. Readings are 30 m apart, and sharpness is counted in half degrees.
fn sketch_by_hand(values: [Int], limit: Int) -> Text {
  bends =
    List.filled_by(values.size, i => if i == 0 { 0 } else { (values[i] - values[i - 1]).abs() })
  var letters = ""
  for at in 0..values.size {
    var is_stray = false
    if 0 < at < values.size - 1 {
      (direct, peak) = ((values[at + 1] - values[at - 1]).abs(), 2 * max(bends[at], bends[at + 1]))
      left = [direct, 2 * bends[at - 1], 2 * (bends.get(at + 2) else 0)]
      is_stray = peak > 2 * limit
        and 3 * direct <= 2 * (bends[at] + bends[at + 1])
        and (left.all(it => it <= 2 * limit) or left.all(it => 3 * it <= peak))
    }

    letters.add(
      if is_stray {
        "S"
      } else if bends[at] <= limit {
        "."
      } else if letters.ends_with("S") {
        "r"
      } else {
        "#"
      }
    )
  }

  letters
}

type Step = Int where -15 <= it <= 15

test "any well in one plane is judged as the rule is worked out by hand" (
  start: u8,
  steps: List<Step>,
) {
  var values: List<Int> = [Int(start) % 181]
  for step in steps[..min(steps.size, 8)] {
    values.push((values[values.size - 1] + step).clamp(0, 180))
  }

  expect sketch(tilts(values.map(it => Tilt(it)))) == sketch_by_hand(values, 5)
}

test "a reading whose removal takes away exactly a third of the bending is suspect, at any tilt" {
  // The hole bends by 10° and back by 2°, and by 8° without that reading.
  base = each(0..170)
  expect sketch(tilts([0, 0, 10, 8, 8].map(it => Tilt(base + it)))) == "..S.."
}

test "a north correction changes no finding, even where a bend is a tie in its last place" (
  by: Correction,
) {
  // The first bend is 5.005° per 30 m, which rounding could put on either side of the limit.
  rows: List<Row> = [
    (0, 90, 0.1), (30, 90, 5.105), (60, 90, 5), (90, 90, 15), (120, 90, 13), (150, 90, 13),
  ]
  expect judge_all(path_of(rows, by), gauge) == judge_all(path_of(rows), gauge)
}

test "a tied well is judged as if nothing were above its first row" (
  first: Leg,
  others: List<Leg>,
) {
  rows = rows_of([first] + others[..min(others.size, 6)])
  top = rows[0].0
  from_zero = rows.map(row => (Distance(row.0 - top), row.1, row.2))
  expect judge_all(path_of(rows, 0, TieIn(top, 0, 0, 0, top)), gauge)
    == judge_all(path_of(from_zero), gauge)
}

test "the path for comparison starts from the tie-in too" {
  tie = TieIn(100, 90, 0, 30, 100)
  tied = path_of([(100, 40, 90), (130, 50, 90), (160, 40, 90), (190, 40, 90)], 0, tie)
  expect judge_all(tied, gauge) == [:smooth, :suspect, :rebound, :smooth]
  without = path_without(tied, [2])
  expect without.stations[0].position == tie.position()
  expect without.end().distance_to(tied.end()).is_near(5.2, 0.05)
}
