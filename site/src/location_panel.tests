import test_tabs { BrowserTab, becomes_true, css, open_blank_tab, open_tab }
import ./browsing {
  add_inflow, deep, downloaded, drop_bytes, elbow, is_near, location_of, open_with, pick_example,
  points_of, set_tie_in, set_wellhead, stray, table_rows,
}

with test_tabs

fn has_no_location(tab: BrowserTab) -> Bool { location_of(tab).all(typed => typed.is_empty()) }

test "a mistake is named beside its fields and by the results, and downloads wait for it" {
  tab = open_with(elbow)
  tab.type("Easting (m)", "512345.2")
  tab.type("Elevation (m)", "1,250")
  expect tab.texts(css(".part-coordinates .mistake")) == ["The northing is missing."]
  expect tab.texts(css(".part-elevation .mistake"))
    == ["“1,250” could be 1250 or 1.250. Write it without the comma."]
  expect tab.texts(css(".findings .unused span")) == [
    "These results don't use the wellhead's easting and northing. Downloads wait until that's fixed.",
    "These results don't use the wellhead's elevation. Downloads wait until that's fixed.",
  ]

  tab.click(css(".unused + .unused button"))
  expect tab.is_focused("Elevation (m)")
  tab.type("Elevation (m)", "100001")
  expect tab.is_visible("The elevation 100001 isn't from −100,000 to 100,000.")
  tab.type("Easting (m)", "")
  expect tab.count(css(".mistake")) == 1 and tab.is_disabled("Download")
  tab.type("Elevation (m)", "1250")
  expect tab.count(css(".mistake, .unused")) == 0 and tab.is_enabled("Download")
}

test "the location outlasts a reload and edits to the rows, even with a mistake in it" {
  set_time_limit(120s)
  tab = open_with(elbow)
  set_wellhead(tab)
  tab.type("Northing (m)", "7O98765")
  typed = location_of(tab)
  tab.type("Survey rows", "")
  tab.paste("Survey rows", stray)
  tab.reload()
  expect location_of(tab) == typed and tab.value("Easting (m)") == "512345.2"
  expect tab.texts(css(".mistake")) == ["The northing “7O98765” isn't a number."]
}

test "New survey, an example and Open each clear the location, and Undo brings it back" {
  set_time_limit(120s)

  // It's worth an Undo even with no rows.
  tab = open_with("")
  set_wellhead(tab)
  typed = location_of(tab)
  match each("New survey", "Examples", "Open") {
    "New survey" => tab.click("New survey")
    "Examples" => pick_example(tab, :muddled)
    else => drop_bytes(tab, "elbow.txt", elbow.bytes, "text/plain")
  }

  expect becomes_true(5s, () => has_no_location(tab))
  tab.click("Undo")
  expect location_of(tab) == typed and not has_no_location(tab)
}

test "a well that was saved before there were locations opens with none" {
  saved = `{"text":"0 0 0\n100 0 0\n400 90 90\n500 90 90","unit":"metres","limit":5.00,"inflows":[{"distance":250.000000,"name":"Fault"}]}`
  tab = open_blank_tab()
  tab.store(:local, "well", saved)
  tab.visit("/")
  expect tab.value("Survey rows") == elbow and has_no_location(tab)
  expect table_rows(tab)[3] == "4 | 500.00 | 90.00 | 90.00 | 290.99 | 290.99 | 0.00"
  expect tab.texts(css(".entry b")) == ["Fault at 250.0 m"] and tab.is_enabled("Download")
}

test "the wellhead puts each station and inflow on the map, and changes no other figure" {
  tab = open_with(elbow)
  drawn = points_of(tab, ".from-side .dots")
  set_wellhead(tab)
  expect table_rows(tab)[0] == "1 | 0.00 | 0.00 | 0.00 | 0.00 | 212.50 | 0.00 | 0.00"
  expect table_rows(tab)[3] == "4 | 500.00 | 90.00 | 90.00 | 290.99 | −78.49 | 290.99 | 0.00"
  expect tab.texts(css(".facts dt"))[3..] == ["Easting", "Northing", "Elevation"]
  expect tab.texts(css(".facts .amount"))
    == ["291.0 m", "291.0 m", "0.00° per 30 m", "512,636.2 m", "7,098,765.1 m", "−78.5 m"]
  expect tab.texts(css(".facts .why"))[3..] == [
    "It's the wellhead's 512,345.2 m, plus 291.0 m to the east.",
    "It's the wellhead's 7,098,765.1 m, plus 0.0 m to the north.",
    "It's below sea level: the wellhead's 212.5 m, less the true depth.",
  ]

  expect points_of(tab, ".from-side .dots") == drawn
  expect tab.texts(css(".from-side .tick.down")) == ["0", "100", "200", "300"]

  add_inflow(tab, "250")
  expect tab.texts(css(".facts .amount"))[3..] == ["512,401.1 m", "7,098,765.1 m", "−22.5 m"]
  expect tab.texts(css(".entry small")) == [
    "True depth 235.0 m, 0.0 m north and 55.9 m east",
    "Easting 512,401.1 m, northing 7,098,765.1 m, elevation −22.5 m",
  ]
}

test "the coordinates and the elevation each show while the other is at fault" {
  tab = open_with(elbow)
  set_wellhead(tab)
  add_inflow(tab, "250")
  tab.type("Northing (m)", "")
  expect tab.texts(css(".entry small"))[1] == "Elevation −22.5 m"
  expect tab.texts(css(".facts dt"))[3..] == ["Elevation"] and table_rows(tab)[3].contains("−78.49")

  tab.type("Northing (m)", "-10")
  tab.type("Elevation (m)", "high")
  expect tab.texts(css(".entry small"))[1] == "Easting 512,401.1 m, northing −10.0 m"
  expect tab.texts(css(".facts dt"))[3..] == ["Easting", "Northing"]
  expect table_rows(tab)[3] == "4 | 500.00 | 90.00 | 90.00 | 290.99 | 290.99 | 0.00"
}

test "the side view marks sea level where it's in sight" {
  tab = open_with(elbow)
  expect tab.count(css(".sea-level")) == 0

  // The wellhead is drawn at y = 72, with 1.0172 units to the metre.
  for (elevation, y) in [("212.5", 288.16), ("-50", 21.14)] {
    tab.type("Elevation (m)", elevation)
    expect is_near(points_of(tab, ".from-side .sea-level path")[0], 0.0, y)
    expect tab.texts(css(".sea-level")) == ["Sea level"]
  }

  for elevation in ["400", "-80"] {
    tab.type("Elevation (m)", elevation)
    expect tab.count(css(".sea-level")) == 0
  }
}

test "the downloads end with a column for each part that's in use" {
  set_time_limit(120s)
  tab = open_with(elbow)
  set_wellhead(tab)
  add_inflow(tab, "250")
  add_inflow(tab, "600")
  stations = downloaded(tab, "Stations as CSV")
  expect stations[0].ends_with(",Finding,Easting (m),Northing (m),Elevation (m)")
  expect stations[4] == "500,90,90,290.99,0.00,290.99,290.99,0.00,,512636.19,7098765.10,-78.49"

  // The inflows' file quotes every cell of a row that has a minus sign in it.
  expect downloaded(tab, "Inflows as CSV") == [
    "Name,MD (m),TVD (m),North (m),East (m),Offset (m),Easting (m),Northing (m),Elevation (m)",
    `"Inflow","250","235.05","0.00","55.94","55.94","512401.14","7098765.10","-22.55"`,
    "Inflow,600,,,,,,,",
  ]

  tab.type("Easting (m)", "")
  tab.type("Northing (m)", "")
  expect downloaded(tab, "Stations as CSV")[0].ends_with(",Finding,Elevation (m)")
  expect downloaded(tab, "Inflows as CSV") == [
    "Name,MD (m),TVD (m),North (m),East (m),Offset (m),Elevation (m)",
    `"Inflow","250","235.05","0.00","55.94","55.94","-22.55"`,
    "Inflow,600,,,,,",
  ]
}

test "a correction turns the well, and leaves the table as it was" {
  set_time_limit(120s)
  tab = open_with(elbow)
  set_wellhead(tab)
  uncorrected = table_rows(tab)
  tab.type("Correction (°)", "-100")
  expect table_rows(tab) == uncorrected and tab.texts(css(".flag.sharp")) == ["Line 3"]
  expect tab.texts(css(".dials b")) == ["90°", "350° N"] and tab.is_visible("90° uncorrected")
  expect tab.attribute(css(".dials > :last-child .needle:not(.earlier)"), "transform")
    == "rotate(350)"
  expect tab.texts(css(".facts .why"))[1]
    == "It's 286.6 m north and 50.5 m west of the wellhead, on a bearing of 350° (N)."
  expect tab.texts(css(".facts .why"))[3]
    == "It's the wellhead's 512,345.2 m, less 50.5 m to the west."
  expect tab.is_visible("Along 350°")

  // From above, its 286.57 m to the north fill 340 units.
  dots = points_of(tab, ".from-above .dots")
  expect is_near(dots[0], 229.98, 390.0) and is_near(dots[3], 170.02, 50.0)
  expect points_of(tab, ".from-above .hole").last() == dots[3]

  lines = downloaded(tab, "Stations as CSV")
  expect lines[0].ends_with(
    ",Finding,Corrected azimuth (deg),Easting (m),Northing (m),Elevation (m)"
  )
  expect lines[4] == "500,90,90,290.99,286.57,-50.53,290.99,0.00,,350,512294.67,7099051.67,-78.49"

  add_inflow(tab, "250")
  expect tab.is_visible("The hole is heading 350° (N) here.")
  expect downloaded(tab, "Inflows as CSV")[0]
    .ends_with(",Offset (m),Easting (m),Northing (m),Elevation (m)")

  drop_bytes(tab, "stations.csv", lines.join("\n").bytes)
  expect becomes_true(5s, () => has_no_location(tab))
  set_wellhead(tab)
  tab.type("Correction (°)", "-100")
  expect downloaded(tab, "Stations as CSV") == lines
}

test "a corrected direction wraps at north, and the turn across north moves with it" {
  tab = open_with("0 30 358\n30 30 359\n60 30 1")
  expect downloaded(tab, "Stations as CSV")[3] == "60,30,1,51.96,29.99,-0.39,30.00,1.00,"
  tab.type("Correction (°)", "1")
  expect downloaded(tab, "Stations as CSV")[1..] == [
    "0,30,358,0.00,0.00,0.00,0.00,0.00,,359",
    "30,30,359,25.98,15.00,-0.13,15.00,0.50,,0",
    "60,30,1,51.96,29.99,0.13,30.00,1.00,,2",
  ]

  expect tab.texts(css(".facts .why"))[2].ends_with("it turns 2° to the right.")
  tab.click("Explain line 2")
  expect tab.texts(css(".facts .why"))[2].ends_with("it turns 1° to the right, across north.")

  tab.type("Correction (°)", "181")
  expect tab.texts(css(".part-correction .mistake"))
    == ["The correction 181 isn't from −180° to 180°."]
  expect tab.is_disabled("Download") and tab.texts(css(".dials b"))[1] == "359° N"
}

test "a suspect's neighbours suggest an uncorrected direction, and the path without it is corrected" {
  tab = open_with(stray)
  tab.type("Correction (°)", "30")
  expect tab.texts(css(".flag")) == ["Line 3"]
  expect tab.texts(css(".opinion p"))[1..] == [
    "Its neighbours suggest a tilt of 90.0° and a direction of 90.0°. That's before the north correction.",
    "It stays in the calculation. Without it, the path would end 44.0 m away, as the dotted line shows.",
  ]

  expect downloaded(tab, "Stations as CSV")[5] == "120,90,90,0.00,-82.18,65.94,105.36,0.00,,120"
}

test "a tie-in starts the path, and its row has no bend and is explained as the tie-in" {
  tab = open_with(deep)
  set_tie_in(tab, "1000 900 100 200")
  expect table_rows(tab) == [
    "1 | 1,000.00 | 60.00 | 90.00 | 900.00 | 223.61 | ",
    "2 | 1,100.00 | 60.00 | 90.00 | 950.00 | 303.55 | 0.00",
    "3 | 1,200.00 | 60.00 | 90.00 | 1,000.00 | 386.37 | 0.00",
  ]

  expect downloaded(tab, "Stations as CSV")[1] == "1000,60,90,900.00,100.00,200.00,223.61,,"
  tab.click("Explain line 1")
  expect tab.texts(css(".opinion h3")) == ["Tie-in"]
  expect tab.texts(css(".facts .amount")).join("|") == "900.0 m|223.6 m|"
  expect tab.texts(css(".facts .why")) == [
    "By the tie-in, 1,000.0 m of hole ends 900.0 m below the wellhead.",
    "It's 100.0 m north and 200.0 m east of the wellhead, on a bearing of 63° (ENE).",
    "The hole above the tie-in is unknown, so there's no bend to measure.",
  ]
}

test "an inflow above the tie-in has no position, and says why" {
  set_time_limit(120s)
  tab = open_with(deep)
  set_tie_in(tab, "1000 900 100 200")
  add_inflow(tab, "999")
  expect tab.count(css(".drop")) == 0 and tab.is_disabled(css(".entry"))
  add_inflow(tab, "1050")
  add_inflow(tab, "1000")
  expect tab.texts(css(".facts .why"))[0] == "It's right at the tie-in, on line 1."
  expect tab.texts(css(".entry small"))[0]
    == "It's above the tie-in, where the hole is unknown, so it has no position."
  expect downloaded(tab, "Inflows as CSV")[1..] == [
    "Inflow,999,,,,",
    "Inflow,1000,900.00,100.00,200.00,223.61",
    "Inflow,1050,925.00,100.00,243.30,263.05",
  ]
}

test "a correction turns the well about its tie-in, and all four parts are kept together" {
  set_time_limit(120s)
  tab = open_with(deep)
  set_tie_in(tab, "1000 900 100 200")
  set_wellhead(tab)
  tab.type("Correction (°)", "90")
  lines = downloaded(tab, "Stations as CSV")
  expect lines[1] == "1000,60,90,900.00,100.00,200.00,223.61,,,180,512545.20,7098865.10,-687.50"
  expect lines[3]
    == "1200,60,90,1000.00,-73.21,200.00,212.98,0.00,,180,512545.20,7098691.89,-787.50"

  typed: List<Text> = ["512345.2", "7098765.1", "212.5", "90", "1000", "900", "100", "200"]
  tab.reload()
  expect location_of(tab) == typed and downloaded(tab, "Stations as CSV") == lines
  tab.click("New survey")
  expect has_no_location(tab)
  tab.click("Undo")
  expect location_of(tab) == typed and downloaded(tab, "Stations as CSV") == lines

  // The file's own blank bend doesn't stop it from being read again.
  tab.type("Survey rows", lines.join("\n"))
  tab.click("Feet")
  expect tab.is_disabled("Download")
  tab.type("Survey rows", lines.join("\n").replace("MD (m)", "MD"))
  in_feet = downloaded(tab, "Stations as CSV")
  expect in_feet[1..] == lines[1..] and location_of(tab) == typed
  expect in_feet[0].ends_with(",Easting (ft),Northing (ft),Elevation (ft)")
}

test "nothing above a tie-in counts in judging the readings below it" {
  tab = open_with("100 40 90\n130 50 90\n160 40 90\n190 40 90")
  expect tab.texts(css("td.finding")) == ["Sharp bend", "Sharp bend", "Sharp bend", ""]
  set_tie_in(tab, "100 90 0 30")
  expect tab.texts(css("td.finding")) == ["", "Suspect", "Bends back", ""]
  expect tab.texts(css(".opinion p"))[2].contains("the path would end 5.2 m away")
  expect points_of(tab, ".from-side .comparison")[0] == points_of(tab, ".from-side .dots")[0]
  expect downloaded(tab, "Stations as CSV")[4] == "190,40,90,155.35,0.00,91.66,91.66,0.00,"
}

test "a tie-in that can't be so is refused with its reason, and isn't used" {
  set_time_limit(120s)
  tab = open_with(deep)
  set_tie_in(tab, "1000 1000 3 4")
  expect tab.count(css(".mistake")) == 0 and tab.texts(css(".facts .amount"))[0] == "1,100.0 m"
  for (figures, reason) in [
    ("990 900 100 200", "Its distance has to be the first row's, which is 1000."),
    ("1000 1000.01 0 0", "Its true depth, up or down, is more than its distance."),
    ("1000 900 400 200", "Its straight line from the wellhead is over 1 longer than its distance."),
    ("0 0 0 0", "A distance of 0 is the wellhead, which needs no tie-in."),
    ("1000 900 100 ", "The figure for east is missing."),
    ("1000 1e300 0 0", "The true depth 1e300 is too large."),
  ] {
    set_tie_in(tab, figures)
    expect tab.texts(css(".part-tie_in .mistake")) == [reason] and tab.is_disabled("Download")
    expect tab.has_text(css(".unused"), "These results don't use the tie-in.")
    expect table_rows(tab)[2].contains("| 926.99 |")
  }

  set_tie_in(tab, "1000 900 100 200")
  tab.type("Survey rows", deep.replace("1000 60 90\n", ""))
  expect tab.texts(css(".mistake")) == ["Its distance has to be the first row's, which is 1100."]
  tab.type("Survey rows", "")
  expect tab.texts(css(".mistake"))
    == ["Its distance has to be the first row's, and no row has been read."]
  tab.type("Survey rows", deep)
  expect tab.count(css(".mistake")) == 0 and table_rows(tab)[2].contains("| 1,000.00 |")
}

test "a first row beyond 100 m or 300 ft is warned of, unless a tie-in is in use" {
  set_time_limit(120s)
  tab = open_with(deep)
  expect tab.texts(css(".findings .guessed span")) == [
    "The first row is 1,000.0 m along the well. Without a tie-in, the hole above it is a guess, and every position rests on that.",
  ]

  expect downloaded(tab, "Stations as CSV")[3] == "1200,60,90,926.99,0.00,650.67,650.67,0.00,"
  tab.click("Give a tie-in")
  expect tab.is_focused("Tie-in Distance (m)")
  for (figures, warnings) in [("1000 900 100 200", 0), ("990 900 100 200", 1)] {
    set_tie_in(tab, figures)
    expect tab.count(css(".guessed")) == warnings
  }

  for (unit, most) in [("Metres", 100), ("Feet", 300)] {
    tab.click(unit)
    tab.type("Survey rows", "{most} 0 0")
    expect tab.count(css(".guessed")) == 0
    tab.type("Survey rows", "{most}.01 0 0")
    expect tab.count(css(".guessed")) == 1
  }
}

test "the hole is drawn from the tie-in, which a line of another kind joins to the wellhead" {
  tab = open_with(deep)
  expect tab.count(css(".unknown-hole, .legend .unknown")) == 0
  set_tie_in(tab, "1000 900 100 200")
  for figure in [".from-above", ".from-side"] {
    (wellhead, tie) =
      (points_of(tab, "{figure} .wellhead", "transform")[0], points_of(tab, "{figure} .dots")[0])
    expect points_of(tab, "{figure} .unknown-hole") == [wellhead, tie] and wellhead != tie
    expect points_of(tab, "{figure} .hole")[0] == tie
  }

  // The side view's 340 units span the 1,000 m from the wellhead to the end.
  expect points_of(tab, ".from-side .dots")[0].y.is_near(50.0 + 0.34 * 900.0, 0.05)
  expect tab.texts(css(".legend .unknown")) == ["Unknown hole, to the tie-in"]
  expect tab.texts(css(".measure-label")) == ["386.4 m", "1,000.0 m"]
}

test "a laptop shows the whole table with its elevations, and a phone fits the page" {
  tab = open_with("0 0 359\n12000 0 359\n12030 120 359\n12060 0 359\n12090 0 359")
  set_wellhead(tab)
  tab.type("Correction (°)", "-10.25")
  tab.resize(1280, 800)
  expect not tab.overflows_horizontally(css("#station-rows"))
  for column in 2..=9 {
    expect not tab.overflows_horizontally(css(".stations tr:has(#line-4) td:nth-child({column})"))
  }

  tab.resize(360, 800)
  expect not tab.overflows_horizontally(css("html"))
}

test "any one mistake is enough to make downloads wait" {
  tab = open_with(deep)
  for (label, text) in [
    ("Easting (m)", "512345.2"), ("Correction (°)", "181"), ("Elevation (m)", "1,250"),
  ] {
    tab.type(label, text)
    expect tab.count(css(".mistake")) == 1 and tab.is_disabled("Download")
    tab.type(label, "")
    expect tab.is_enabled("Download")
  }
}

test "a first row that's selected as a suspect stops being one when it's tied in" {
  tab = open_with("30 15 0\n60 0 0\n90 0 0")
  tab.click(css(".flag.suspect", text: "Line 1"))
  set_tie_in(tab, "30 29 4 0")
  expect tab.texts(css("td.finding")) == ["", "Sharp bend", ""]
  expect tab.texts(css(".opinion h3")) == ["Tie-in"]
  expect points_of(tab, ".from-side .comparison").is_empty()
}
