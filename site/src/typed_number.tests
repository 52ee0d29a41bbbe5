// How a number may be written: in a row, as an inflow's distance, and in a location.
import test_tabs { css }
import ./browsing { add_inflow, open_with }
import ./location { Location }
import ./pasting { faults_in, rows_in }
import ./placement { Coordinates, elevation_from }

test "decimal commas are read, but a distance that could be thousands is refused" {
  expect rows_in("30,5;1,250;45,0") == [(30.5, 1.25, 45)]
  expect faults_in("1,250\t3\t45") == [(1, :bad_number(:distance, :ambiguous("1,250")))]
}

test "a number is read as a distance is, whatever its sign" (whole: u16, fraction: u16) {
  text =
    "{whole % each(1000, 65_535)}{each(".", ",", "")}{fraction % 2000}{each("", "°", ".5", "x")}"
  expected: Length? = distance(text) catch _ { none }
  for sign in ["", "+"] {
    expect elevation_from(" {sign}{text} ").elevation == expected
  }

  for sign in ["-", "−"] {
    expect elevation_from("{sign}{text}").elevation == expected.map(it => -it)
  }
}

test "a comma that could mean two things is named, and one that can't is read" {
  for text in ["1,250", "-1,250", "-12,500", "+12,500"] {
    expect elevation_from(text).mistakes.get(:elevation)
      == :bad_number(:elevation, :ambiguous(text))
  }

  expect placement.read(Location { easting: "-512,345", northing: "0" }).mistakes.get(:coordinates)
    == :bad_number(:easting, :ambiguous("-512,345"))
  expect elevation_from("-0,250").elevation == -0.25
  expect placement.read(Location { easting: "-512,345.2", northing: "7,098,765.1" }).coordinates
    == Coordinates { easting: -512_345.2, northing: 7_098_765.1 }
}

test "what isn't a number is named" {
  for text in ["-", "--5", "-+5", "+-5", "- 5", "5 m", "1,23,456", "1,234,567.8,9", "NaN", "-inf"] {
    expect elevation_from(text).mistakes.get(:elevation)
      == :bad_number(:elevation, :not_a_number(text))
  }
}

test "only a location's number may have the page's minus sign, or commas for its millions"
    with test_tabs {
  set_time_limit(120s)
  tab = open_with("0 0 0\n300 10 45")
  tab.type("Northing (m)", "0")

  // The well ends 18.47 m east of the wellhead.
  for (text, easting) in [("−5", "13.5 m"), ("1,234,567.5", "1,234,586.0 m")] {
    tab.type("Easting (m)", text)
    expect tab.texts(css(".facts .amount"))[3] == easting
    add_inflow(tab, text)
    expect tab.texts(css(".complaint")) == ["The distance “{text}” isn't a number."]
  }

  tab.type("Easting (m)", "12,5")
  expect tab.texts(css(".facts .amount"))[3] == "31.0 m"
  add_inflow(tab, "12,5")
  expect tab.texts(css(".entry b")) == ["Inflow at 12.5 m"]

  tab.type("Easting (m)", "1,250")
  add_inflow(tab, "1,250")
  expect tab.texts(css(".complaint, .mistake"))
    == List.filled(2, "“1,250” could be 1250 or 1.250. Write it without the comma.")
}
