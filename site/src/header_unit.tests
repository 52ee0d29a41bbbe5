// Where a header's unit is found, and where it isn't.
import test_tabs { css }
import ./browsing { drop_file, open_with, table_rows }
import ./pasting { Title, is_read_right, one_of_each, rows_under }
import ./sheet

test "the distance's title gives the unit, whichever titles are known" {
  for header in [
    "MD (ft),Angle,Heading",
    "Length (ft),Inc,Azi",
    "Teufe (ft),Neigung,Richtung\n---,---,---",
    "Teufe,Neigung,Richtung\nft,Grad,Grad",
    "MD (ft),Azi,Angle",
    "MD (ft),Inc,Azi\nDepth,Tilt,Direction",
    "Depth of casing (m),500\nMD (ft),Angle,Heading",
  ] {
    expect sheet.read("{header}\n0,0,0").unit == :feet
  }
}

test "a caption gives no unit, above the titles or below them" {
  for header in [
    "Rig floor 30 ft",
    "Rig floor 30 ft,Well 7,Iceland",
    "Depth to water 30 ft,,",
    "M Smith surveyor",
    "Elevation (ft),700,KB",
    "Elevations in ft,by gyro,May\nMD,Angle,Heading",
    "MD,Inc,Azi\nRig floor 30 ft,,",
    "MD,Inc,Azi\nElevations in ft,,",
    "MD,Inc,Azi\n# (ft),(deg),(deg)",
    "MD,Inc,Azi\nWell 7\n(ft),(deg),(deg)",
  ] {
    expect sheet.read("{header}\n0,0,0").unit is none
  }
}

test "a line of units may be behind a #, or have gaps where it lines up with the titles" {
  for header in [
    "# Run MD Inc Azi\n# - ft deg deg",
    "Run,MD,Inc,Azi\n\n# gyro\n,Depth (ft)",
    "Run  MD  Inc  Azi\n-  (ft below KB)  (deg)  (deg)",
    "Run  MD    Inc    Azi\n     (ft)  (deg)  (deg)",
    "MD Inc Azi Run\n(ft) (deg) (deg)",
  ] {
    expect sheet.read("{header}\n1 0 0 0").unit == :feet
  }

  expect sheet.read("MD  Inc  Azi  Elevation\n              (ft)\n0 0 0 700").unit is none
}

table Datum | text: Str {
  bare      | ""
  kb        | "KB"
  rkb       | "RKB"
  rt        | "RT"
  df        | "DF"
  gl        | "GL"
  md        | "MD"
}

// Where a header gives the distance's unit. Whatever else gives a unit gives the other one.
data Labelling { unit: Unit, datum: Datum, is_in_title: Bool, is_below: Bool, has_caption: Bool }

test "the header's unit is the distance's, however it's given and whatever else has one" (
  drawn: List<Title>,
  labelling: Labelling,
) {
  set_time_limit(120s)
  Labelling { unit, datum, is_in_title, is_below, has_caption } = labelling
  (right, wrong) = ("({unit.symbol}{datum.text})", "({unit.other().symbol})")

  // With titles that aren't known, the columns have to be in their usual places.
  (are_known, separator) = (each(true, false), each(",", "\t", "  "))
  titles = one_of_each(if are_known { drawn } else { [Title.md, :inc, :azi] + drawn })
  upper = titles.map(title => match title.holds {
    some(:distance) => if is_in_title { "MD {right}" } else { "MD" }
    some(_) => if are_known { Text(title.text) } else { "Angle" }
    none => "{title.text} {wrong}"
  })

  lower = titles.map(title => match title.holds {
    some(:distance) => if is_in_title { wrong } else if is_below { right } else { "-" }
    some(_) => "(deg)"
    none => wrong
  })

  caption = if has_caption { "Rig floor 30 {unit.other().symbol}{separator.repeat(2)}" } else { "" }
  lines = [caption, upper.join(separator), lower.join(separator), rows_under(titles, separator)]
  pasted = sheet.read(lines.join("\n"))
  expect is_read_right(pasted)
  expect pasted.unit == if is_in_title or is_below { some(unit) } else { none }
}

test "a file opens in the unit of its distance's title, or else of the line of units below"
    with test_tabs {
  set_time_limit(120s)
  tab = open_with("")
  rows = "0,0,0\n1000,0,0"
  for (survey, before, after) in [
    ("MD,Inc,Azi\n(ft),(deg),(deg)\n{rows}", Unit.metres, Unit.feet),
    ("MD (ftKB),Inc,Azi\n{rows}", :metres, :feet),
    ("MD (ft),Angle,Azi\n{rows}", :metres, :feet),
    ("MD Inc Azi\n(ft) (deg) (deg)\n0 0 0\n1000 0 0", :metres, :feet),
    ("Rig floor 30 ft\nMD,Inc,Azi\n{rows}", :metres, :metres),
    ("MD (m),Inc,Azi\n(ft),(deg),(deg)\n{rows}", :metres, :metres),
    ("MD,Inc,Azi,Elevation (ft)\n0,0,0,700\n1000,0,0,-2581", :metres, :metres),
    ("MD (mRKB),Inc,Azi\n{rows}", :feet, :metres),
  ] {
    tab.click(before.label)
    drop_file(tab, survey)
    expect tab.texts(css(".segmented [aria-pressed=true]")) == [after.label]
    expect tab.count(css(".unit-warning")) == 0 and tab.is_enabled("Download")
  }
}

test "a report's three lines of titles and units open in feet" with test_tabs {
  set_time_limit(120s)
  tab = open_with("")
  header = "Measured  Vertical\nDepth  Inclination  Azimuth  Depth\n(usft)  (°)  (°)  (usft)"
  drop_file(tab, "{header}\n0  0  0  0\n300  10  45  298.48")
  expect tab.texts(css(".segmented [aria-pressed=true]")) == ["Feet"]
  expect tab.has_text(css(".how-read"), "Lines 1 to 3 are a header.")
  expect tab.texts(css(".problems li")) == []
  expect table_rows(tab).last() == "5 | 300.00 | 10.00 | 45.00 | 298.48 | 26.11 | 3.33"
}
