fn elevation_from(text: Str) -> Placement { read(Location { elevation: text }) }

test "an empty location has no part in use, and no mistake" {
  expect read(Location {}) == Placement {}
  expect read(Location { easting: " ", elevation: "\t" }) == Placement {}
}

test "a number is read as a distance is, whatever its sign" (whole: u16, fraction: u16) {
  text =
    "{whole % each(1000, 65_535)}{each(".", ",", "")}{fraction % 2000}{each("", "°", ".5", "x")}"
  distance: Length? = typed_number.distance(text) catch _ { none }
  for sign in ["", "+"] {
    expect elevation_from(" {sign}{text} ").elevation == distance
  }

  for sign in ["-", "−"] {
    expect elevation_from("{sign}{text}").elevation == distance.map(it => -it)
  }
}

test "a comma that could mean two things is named, and one that can't is read" {
  for text in ["1,250", "-1,250", "-12,500", "+12,500"] {
    expect elevation_from(text).mistakes.get(:elevation)
      == :bad_number(:elevation, :ambiguous(text))
  }

  expect read(Location { easting: "-512,345", northing: "0" }).mistakes.get(:coordinates)
    == :bad_number(:easting, :ambiguous("-512,345"))
  expect elevation_from("-0,250").elevation == -0.25
  expect read(Location { easting: "-512,345.2", northing: "7,098,765.1" }).coordinates
    == Coordinates { easting: -512_345.2, northing: 7_098_765.1 }
}

test "what isn't a number is named" {
  for text in ["-", "--5", "-+5", "+-5", "- 5", "5 m", "1,23,456", "1,234,567.8,9", "NaN", "-inf"] {
    expect elevation_from(text).mistakes.get(:elevation)
      == :bad_number(:elevation, :not_a_number(text))
  }
}

test "each range includes its ends, and nothing beyond" {
  sign = each("", "-")
  expect elevation_from("{sign}100000").elevation?.abs() == 100_000
  for text in ["{sign}100000.000001", "{sign}1e300"] {
    expect elevation_from(text).mistakes.get(:elevation)
      == :bad_number(:elevation, :out_of_range(text))
  }

  (most, over) = ("{sign}100000000", "{sign}100000000.000001")
  expect read(Location { easting: most, northing: most }).coordinates?.northing.abs() == 100_000_000
  expect read(Location { easting: over, northing: most }).mistakes.get(:coordinates)
    == :bad_number(:easting, :out_of_range(over))
  expect read(Location { easting: most, northing: over }).mistakes.get(:coordinates)
    == :bad_number(:northing, :out_of_range(over))
}

test "a part that's half filled isn't used, and the others are" {
  placed = read(Location { easting: "512345.2", elevation: "212.5" })
  expect placed.coordinates is none and placed.elevation == 212.5
  expect placed.mistakes.values() == [:bad_number(:northing, :missing)]
}

test "a correction runs from −180° to 180°, and one of 0 is in use" {
  for (text, expected) in [("-180", Correction(-180)), ("180°", 180), ("0", 0), ("+10,5", 10.5)] {
    expect read(Location { correction: text }) == Placement { correction: expected }
  }

  for text in ["180.000001", "-181"] {
    expect read(Location { correction: text }).mistakes.values()
      == [:bad_number(:correction, :out_of_range(text))]
  }
}
