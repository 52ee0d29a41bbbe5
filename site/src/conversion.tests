expect convert(0.3048, :metres) == exactly(1) and convert(1, :feet) == exactly(0.3048)
expect nearest(convert(100_000, :metres)) == 328_083.99

// 6.25 ft is 1.905 m.
expect nearest(convert(6.25, :feet)) == 1.91 and nearest(convert(-6.25, :feet)) == -1.9

fn in_metres(feet: [Length]) -> List<Length> { round_apart(feet.map(it => convert(it, :feet))) }

test "only distances that would share a hundredth get more decimals" {
  expect in_metres([]).is_empty()
  expect in_metres([1, 100, 100.01, 101]) == [0.3, 30.48, 30.483, 30.78]
  expect in_metres([0, 0.001, 0.03]) == [0, 0.0003, 0.01]
}

test "distances that share a millionth are parted by one" {
  expect in_metres([100, 100.000001, 100.000002, 101]) == [30.48, 30.480001, 30.480002, 30.78]
}

test "7,000 rows that are a millionth of a foot apart are parted, and more are never moved far" {
  feet = List.filled_by(20_000, at => Length.units(100_000_000 + at))
  metres = in_metres(feet)
  for at in 1..feet.size {
    expect metres[at] > metres[at - 1] or (at >= 7000 and metres[at] == metres[at - 1])
    expect (F64(metres[at]) - F64(feet[at]) * 0.3048).abs() < 0.005_000_1
  }
}

// A gap of anything from a millionth to 255.
data Gap { count: u8, places: u8 }

fn Gap.length(self) -> Length { Length.units(max(Int(@count), 1) * 10.pow(@places % 7)) }

test "rounded distances increase, and are within half a hundredth" (gaps: List<Gap>, from: Unit) {
  var distances = List<Exact>(), distance: Length = 0
  for gap in gaps {
    distance += gap.length()
    distances.push(convert(distance, from))
  }

  written = round_apart(distances)
  expect written.size == distances.size
  for at, exact in distances {
    expect (exactly(written[at]) - exact).abs() <= exactly(0.005)
    expect at == 0 or written[at] > written[at - 1]
    if distances.count(other => nearest(other) == nearest(exact)) == 1 {
      expect written[at] == nearest(exact)
    }
  }
}

// Each row is a distance and a level, in the new unit.
fn levels_of(wellhead: Length, rows: [(Length, Length)]) -> List<Length> {
  written = round_apart(rows.map(row => exactly(row.0)))
  round_levels(
    exactly(wellhead),
    List.filled_by(rows.size, at => {
      Waypoint { distance: exactly(rows[at].0), written: written[at], level: exactly(rows[at].1) }
    }),
  )
}

test "a level is the nearest hundredth, unless that would outgrow the distances" {
  expect levels_of(0, []).is_empty()
  expect levels_of(0, [(10.006, 9.004), (20.004, 18.996)]) == [9, 18.99]
  expect levels_of(0, [(10.006, 9.004), (20.006, 18.996)]) == [9, 19]
  expect levels_of(100.006, [(10.004, 90.002)]) == [90.01]
}

test "a level is rounded the other way if one further down needs that" {
  // After 9.00, the second could be at most 18.99, which is 0.012 short.
  expect levels_of(0, [(10.006, 9.004), (20.004, 19.002)]) == [9.01, 19]
  expect levels_of(0, [(10.006, -9.004), (20.004, -19.002)]) == [-9.01, -19]
}

test "rows between two close pairs in a vertical hole stay in hundredths" {
  distances: List<Length> = [10, 10.003, 19.998, 29.998, 30.001, 39.998]
  expect levels_of(0, distances.map(it => (it, it))) == [10, 10.003, 20, 29.99, 29.993, 39.99]
}

// The rule is tightest where the hole goes straight down or up, so most stretches do.
data Stretch { gap: Gap, slope: u8 }

test "rounded levels keep the rule, and only crowded rows leave the hundredths" (
  stretches: List<Stretch>,
  from: Unit,
  start: i32,
) {
  wellhead = convert(Length.units(start), from)
  var distances = List<Exact>(), exact = List<Exact>(), distance = 0, level = wellhead
  for stretch in stretches {
    drilled = convert(stretch.gap.length(), from)
    distance += drilled
    level += [drilled, drilled, -drilled, drilled / 255 * stretch.slope][stretch.slope % 4]
    distances.push(distance)
    exact.push(level)
  }

  written = round_apart(distances)
  levels = round_levels(wellhead, List.filled_by(exact.size, at => {
    Waypoint { distance: distances[at], written: written[at], level: exact[at] }
  }))

  expect levels.size == exact.size
  var above = (Length(0), nearest(wellhead))
  for at, rounded in levels {
    expect (exactly(rounded) - exact[at]).abs() < exactly(0.01)
    expect (rounded - above.1).abs() <= written[at] - above.0
    expect is_in_hundredths(rounded)
      or distances.count(other => nearest(other) == nearest(distances[at])) > 1
    above = (written[at], rounded)
  }

  // Nothing is rounded the other way without need.
  plain = [(Length(0), nearest(wellhead))]
    + List.filled_by(exact.size, at => (written[at], nearest(exact[at])))
  is_enough = List.filled_by(exact.size, at => {
    (plain[at + 1].1 - plain[at].1).abs() <= plain[at + 1].0 - plain[at].0
  })

  if not is_enough.has(false) { expect levels == exact.map(value => nearest(value)) }
}
