import ./reading { Azimuth, Degrees, Tilt }

// Every digit that a survey may have, as a count of millionths.
data Fine { tilt: Int, azimuth: Int } where 0 <= tilt <= 180_000_000 and 0 <= azimuth <= 360_000_000

fn Fine.at(self, distance: Distance) -> Reading {
  Reading {
    line: 1,
    distance,
    tilt: Tilt(Degrees.units(@tilt)),
    azimuth: Azimuth(Degrees.units(@azimuth)),
  }
}

// Rounding does most harm where two headings are all but the same, or all but opposite.
fn awkward_partners(from: Fine) -> List<Fine> {
  var partners = List<Fine>()
  for (tilt, azimuth) in [
    (from.tilt, from.azimuth),
    (180_000_000 - from.tilt, from.azimuth + 180_000_000),
  ] {
    for (lean, swing) in [(0, 0), (0, 1), (0, -30), (1, 0), (-1, 1)] {
      partners.push(Fine {
        tilt: (tilt + lean).clamp(0, 180_000_000),
        azimuth: (azimuth + swing).floor_mod(360_000_000),
      })
    }
  }

  partners
}

// The hole's heading, added up in small steps by Simpson's rule. It knows nothing of chords.
fn walked(arc: Arc, along: Distance) -> Vector {
  steps = 200
  angle = arc.bend * F64(along) / F64(arc.length())
  var total = Vector {}
  for step in 0..=steps {
    weight = if step == 0 or step == steps { 1.0 } else if step % 2 == 1 { 4.0 } else { 2.0 }
    heading = arc.heading_at(angle * F64(step) / F64(steps))
    total = total + heading / heading.length() * weight
  }

  total * (F64(along) / F64(steps) / 3.0)
}

fn expect_true_moves(from: Fine, to: Fine, length: Distance) {
  arc = Arc(from.at(0), to.at(length))
  expect (arc.heading_after(0) - heading.of(arc.from)).length() < 1e-11
  expect (arc.heading_after(length) - heading.of(arc.to)).length() < 1e-11
  for parts in [1, 2, 7, 3000] {
    along = Distance(length.div(parts, :up))
    expect (arc.move_after(along).vector() - walked(arc, along)).length() < 1e-6 + 1e-9 * F64(along)
  }
}

test "any move along an arc is what comes of following its heading, a unit for each unit drilled" (
  from: Fine,
  to: Fine,
) {
  length = each(Distance(0.000001), Distance(30), Distance(100_000))
  for partner in awkward_partners(from) + [to] { expect_true_moves(from, partner, length) }
}

test "so is a move in a hole that's all but vertical, and all but turns right round" {
  from = Fine { tilt: each(1, 3600, 4000, 10_000, 179_996_000), azimuth: each(0, 33_000_000) }
  for partner in awkward_partners(from) { expect_true_moves(from, partner, 100_000) }
}

test "a hole that turns right round, from one tilt to its mirror image, ends as deep as it began" {
  arc = Arc(
    Fine { tilt: 3600, azimuth: 0 }.at(0),
    Fine { tilt: 179_996_400, azimuth: 180_000_001 }.at(100_000),
  )

  // It has to show as 0.00. Rounding the tilts to floats can move it by up to 0.002.
  expect F64(arc.move_after(100_000).depth).abs() < 0.005
}
