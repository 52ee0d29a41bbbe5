pub fn elevation_from(text: Str) -> Placement { read(Location { elevation: text }) }

test "an empty location has no part in use, and no mistake" {
  expect read(Location {}) == Placement {}
  expect read(Location { easting: " ", elevation: "\t" }) == Placement {}
}

test "each range includes its ends, and nothing beyond" {
  sign = each("", "-")
  expect elevation_from("{sign}100000").elevation?.abs() == 100_000
  for text in ["{sign}100000.000001", "{sign}1e300"] {
    expect elevation_from(text).mistakes.get(:elevation)
      == :bad_number(:elevation, :out_of_range(text))
  }

  (most, over) = ("{sign}100000000", "{sign}100000000.000001")
  expect read(Location { easting: most, northing: most }).coordinates?.northing.abs() == 100_000_000
  expect read(Location { easting: over, northing: most }).mistakes.get(:coordinates)
    == :bad_number(:easting, :out_of_range(over))
  expect read(Location { easting: most, northing: over }).mistakes.get(:coordinates)
    == :bad_number(:northing, :out_of_range(over))
}

test "a part that's half filled isn't used, and the others are" {
  placed = read(Location { easting: "512345.2", elevation: "212.5" })
  expect placed.coordinates is none and placed.elevation == 212.5
  expect placed.mistakes.values() == [:bad_number(:northing, :missing)]
}

test "a correction runs from −180° to 180°, and one of 0 is in use" {
  for (text, expected) in [("-180", Correction(-180)), ("180°", 180), ("0", 0), ("+10,5", 10.5)] {
    expect read(Location { correction: text }) == Placement { correction: expected }
  }

  for text in ["180.000001", "-181"] {
    expect read(Location { correction: text }).mistakes.values()
      == [:bad_number(:correction, :out_of_range(text))]
  }
}
