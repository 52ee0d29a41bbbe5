// The Download menu, and when it waits. report.tests tries the files' figures on generated wells.
import test_tabs { BrowserTab, becomes_true, css }
import ./browsing {
  add_inflow, deep, downloaded, drop_bytes, drop_file, elbow, location_of, open_with, set_tie_in,
  set_wellhead, stray, table_rows,
}

with test_tabs

test "the stations download with their suspects in, and read back as the same survey" {
  set_time_limit(120s)
  tab = open_with(stray)
  lines = downloaded(tab, "Stations as CSV")
  expect lines == [
    "MD (m),Inclination (deg),Azimuth (deg),TVD (m),North (m),East (m),Offset (m),Dogleg (deg per 30 m),Finding",
    "0,90,90,0.00,0.00,0.00,0.00,0.00,",
    "30,90,90,0.00,0.00,30.00,30.00,0.00,",
    "60,90,180,0.00,-19.10,49.10,52.68,90.00,Suspect",
    "90,90,90,0.00,-38.20,68.20,78.17,90.00,Bends back",
    "120,90,90,0.00,-38.20,98.20,105.36,0.00,",
  ]
  tab.type("Survey rows", lines.join("\n"))
  expect downloaded(tab, "Stations as CSV") == lines
}

test "the inflows download with their positions, but nothing does while a row needs fixing" {
  tab = open_with(elbow)
  add_inflow(tab, "200", "Fault, upper")
  add_inflow(tab, "600")
  expect downloaded(tab, "Inflows as CSV")[1..]
    == [`"Fault, upper",200,195.49,0.00,25.59,25.59`, "Inflow,600,,,,"]
  tab.type("Survey rows", "{elbow}\n450 90 90")
  expect tab.is_disabled("Download")
}

test "a downloaded depth doesn't outgrow its distance, where that's in thousandths" {
  // This is a row every 30 ft, in metres.
  tab = open_with("9.144 0 0\n18.288 0 0")
  depths = downloaded(tab, "Stations as CSV")[1..].map(line => line.split(',').list()[3].to_float())
  expect depths == [9.144, 18.288]
}

test "a Download menu that's already open saves nothing once a row or the header needs fixing" {
  set_time_limit(120s)
  tab = open_with(elbow)
  for survey in ["0 0 0\n300 10 45\n200 20 45\n900 30 45", "MD,Azi,Angle\n0,0,0"] {
    tab.type("Survey rows", elbow)
    tab.click("Download")
    drop_file(tab, survey)
    expect tab.is_disabled("Stations as CSV") and tab.is_disabled("Stations in feet")
    tab.press("enter")
    tab.press("escape")
    expect tab.downloads().is_empty()
  }
}

test "downloads wait while the page's unit isn't the header's" {
  set_time_limit(120s)
  survey = "MD (ft),Inc,Azi\n0,0,0\n1000,0,0"
  tab = open_with(survey)
  add_inflow(tab, "500")
  expect table_rows(tab).size == 2 and tab.is_disabled("Download")
  tab.click("Use feet")
  expect downloaded(tab, "Stations in metres")[2].starts_with("304.80,0,0,304.80,")
  expect downloaded(tab, "Inflows in metres")[1].starts_with("Inflow,152.40,152.40,")
  tab.click("Metres")
  expect tab.is_disabled("Download")
  tab.type("Survey rows", survey.replace(" (ft)", ""))
  expect tab.is_enabled("Download")
}

fn download_items(tab: BrowserTab) -> List<Text> {
  tab.click("Download")
  items = tab.texts(css("[role=menuitem]"))
  tab.press("escape")
  items
}

test "the stations download in feet, and that file opens as the same well in feet" {
  set_time_limit(120s)
  tab = open_with(elbow)
  expect download_items(tab)
    == ["Stations as CSV", "Inflows as CSV", "Stations in feet", "Inflows in feet"]
  expect downloaded(tab, "Stations in feet") == [
    "MD (ft),Inclination (deg),Azimuth (deg),TVD (ft),North (ft),East (ft),Offset (ft),Dogleg (deg per 100 ft),Finding",
    "0.00,0,0,0.00,0.00,0.00,0.00,0.00,",
    "328.08,0,0,328.08,0.00,0.00,0.00,0.00,",
    "1312.34,90,90,954.68,0.00,626.59,626.59,9.14,Sharp bend",
    "1640.42,90,90,954.68,0.00,954.68,954.68,0.00,",
  ]

  expect tab.value("Survey rows") == elbow and tab.is_visible("5.00° per 30 m")
  expect downloaded(tab, "Stations as CSV")[4] == "500,90,90,290.99,0.00,290.99,290.99,0.00,"
  expect tab.downloads().map(file => file.name) == ["stations-ft.csv", "stations.csv"]

  drop_bytes(tab, "stations-ft.csv", tab.downloads()[0].body)
  expect becomes_true(5s, () => tab.is_visible("5.00° per 100 ft"))
  expect tab.count(css(".problems button")) == 0
  expect table_rows(tab)[3] == "5 | 1,640.42 | 90.00 | 90.00 | 954.68 | 954.68 | 0.00"
  expect download_items(tab)[2..] == ["Stations in metres", "Inflows in metres"]
}

test "the inflows download in feet once there are some" {
  set_time_limit(120s)
  tab = open_with(elbow)
  tab.click("Download")
  expect tab.is_disabled("Inflows in feet") and tab.is_enabled("Stations in feet")
  tab.press("escape")
  add_inflow(tab, "250")
  add_inflow(tab, "600")
  expect downloaded(tab, "Inflows in feet") == [
    "Name,MD (ft),TVD (ft),North (ft),East (ft),Offset (ft)",
    "Inflow,820.21,771.15,0.00,183.53,183.53",
    "Inflow,1968.50,,,,",
  ]

  _ = downloaded(tab, "Inflows as CSV")
  expect tab.downloads().map(file => file.name) == ["inflows-ft.csv", "inflows.csv"]
}

test "a well in feet downloads in metres" {
  set_time_limit(120s)
  tab = open_with("0 0 0\n1000 30 45\n2500 30 45")
  tab.click("Feet")
  add_inflow(tab, "2000")
  expect downloaded(tab, "Stations in metres") == [
    "MD (m),Inclination (deg),Azimuth (deg),TVD (m),North (m),East (m),Offset (m),Dogleg (deg per 30 m),Finding",
    "0.00,0,0,0.00,0.00,0.00,0.00,0.00,",
    "304.80,30,45,291.06,55.15,55.15,77.99,2.95,",
    "762.00,30,45,687.01,216.79,216.79,306.59,0.00,",
  ]

  expect downloaded(tab, "Inflows in metres")[1] == "Inflow,609.60,555.03,162.91,162.91,230.39"
  expect tab.downloads().map(file => file.name) == ["stations-m.csv", "inflows-m.csv"]
}

test "a well in feet with a tie-in, a correction and an elevation downloads in metres" {
  set_time_limit(120s)
  tab = open_with("")
  drop_file(tab, "MD (ft),Inc,Azi\n1000,30,45\n1100,33,45")
  set_tie_in(tab, "1000 950 100 200", :feet)
  tab.type("Correction (°)", "−50")
  tab.type("Elevation (ft)", "500")
  add_inflow(tab, "1050")
  expect downloaded(tab, "Stations in metres")[1..] == [
    "304.80,30,45,289.56,30.48,60.96,68.16,,,355,-137.16",
    "335.28,33,45,315.55,46.34,59.57,75.48,2.95,,355,-163.15",
  ]

  expect downloaded(tab, "Inflows in metres")[1..]
    == [`"Inflow","320.04","302.66","38.24","60.28","71.39","-150.26"`]
}

test "a location is converted too, and the well that's open stays as it was" {
  set_time_limit(120s)
  tab = open_with(deep)
  set_tie_in(tab, "1000 900 100 200")
  set_wellhead(tab)
  tab.type("Correction (°)", "90")
  add_inflow(tab, "999")
  add_inflow(tab, "1200")
  plain = ["Stations as CSV", "Inflows as CSV"].map(item => downloaded(tab, item))
  before = (tab.screen(), tab.value("Survey rows"), location_of(tab))

  lines = downloaded(tab, "Stations in feet")
  expect lines[0].ends_with(",Corrected azimuth (deg),Easting (ft),Northing (ft),Elevation (ft)")
  expect lines[1]
    == "3280.84,60,90,2952.76,328.08,656.17,733.62,,,180,1681578.74,23290239.83,-2255.58"
  expect lines[3]
    == "3937.01,60,90,3280.84,-240.17,656.17,698.74,0.00,,180,1681578.74,23289671.57,-2583.66"
  expect downloaded(tab, "Inflows in feet")[1..].map(line => line.replace(`"`, "")) == [
    "Inflow,3277.56,,,,,,,",
    "Inflow,3937.01,3280.84,-240.17,656.17,698.74,1681578.74,23289671.57,-2583.66",
  ]

  expect (tab.screen(), tab.value("Survey rows"), location_of(tab)) == before
  tab.reload()
  expect ["Stations as CSV", "Inflows as CSV"].map(item => downloaded(tab, item)) == plain
  tab.type("Correction (°)", "181")
  expect tab.is_disabled("Download")
}

test "a converted dogleg is for the file's unit, and its finding is the page's" {
  set_time_limit(120s)
  tab = open_with("0 40 90\n30 44.95 90")
  expect downloaded(tab, "Stations in feet")[2].ends_with(",5.03,")
  tab.type("Survey rows", stray)
  lines = downloaded(tab, "Stations in feet")
  expect lines.size == 6 and lines[3].ends_with(",91.44,Suspect")
}

test "a converted distance may be beyond what can be typed" {
  tab = open_with("0 90 90\n100000 90 90")
  expect downloaded(tab, "Stations in feet")[2]
    == "328083.99,90,90,0.00,0.00,328083.99,328083.99,0.00,"
}
