expect convert(0.3048, :metres) == exactly(1) and convert(1, :feet) == exactly(0.3048)
expect nearest(convert(100_000, :metres)) == 328_083.99

// 6.25 ft is 1.905 m.
expect nearest(convert(6.25, :feet)) == 1.91 and nearest(convert(-6.25, :feet)) == -1.9

fn in_metres(feet: [Length]) -> List<Length> { round_apart(feet.map(it => convert(it, :feet))) }

test "only distances that would share a hundredth get more decimals" {
  expect in_metres([]).is_empty()
  expect in_metres([1, 100, 100.01, 101]) == [0.3, 30.48, 30.483, 30.78]
  expect in_metres([0, 0.001, 0.03]) == [0, 0.0003, 0.01]
}

test "distances that share a millionth are parted by one" {
  expect in_metres([100, 100.000001, 100.000002, 101]) == [30.48, 30.480001, 30.480002, 30.78]
}

test "7,000 rows that are a millionth of a foot apart are parted, and more are never moved far" {
  feet = List.filled_by(20_000, at => Length.units(100_000_000 + at))
  metres = in_metres(feet)
  for at in 1..feet.size {
    expect metres[at] > metres[at - 1] or (at >= 7000 and metres[at] == metres[at - 1])
    expect (F64(metres[at]) - F64(feet[at]) * 0.3048).abs() < 0.005_000_1
  }
}

// A gap of anything from a millionth to 255.
data Gap { count: u8, places: u8 }

fn Gap.length(self) -> Length { Length.units(max(Int(@count), 1) * 10.pow(@places % 7)) }

test "rounded distances increase, and are within half a hundredth" (gaps: List<Gap>, from: Unit) {
  var distances = List<Exact>(), distance: Length = 0
  for gap in gaps {
    distance += gap.length()
    distances.push(convert(distance, from))
  }

  written = round_apart(distances)
  expect written.size == distances.size
  for at, exact in distances {
    expect (exactly(written[at]) - exact).abs() <= exactly(0.005)
    expect at == 0 or written[at] > written[at - 1]
    if distances.count(other => nearest(other) == nearest(exact)) == 1 {
      expect written[at] == nearest(exact)
    }
  }
}
