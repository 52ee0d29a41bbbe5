import test_tabs { BrowserTab, becomes_true, css, open_tab }
import ./browsing {
  add_inflow, choose_file, deep, downloaded, drop_bytes, drop_file, elbow, location_of, open_with,
  pick_example, set_tie_in, set_wellhead, stray, table_rows,
}

with test_tabs

test "the survey, its unit, its limit and its inflows outlast a reload" {
  set_time_limit(120s)
  tab = open_with(elbow)
  tab.click("Feet")
  tab.type("Limit for a sharp bend", "7.5")
  add_inflow(tab, "200", "Fault zone")
  tab.reload()
  expect tab.value("Survey rows") == elbow and tab.is_visible("7.50° per 100 ft")
  expect tab.texts(css(".entry b")) == ["Fault zone at 200.0 ft"]
}

test "two tabs keep their own wells, and the one that was changed last is saved" {
  set_time_limit(120s)
  first = open_with(elbow)
  second = open_tab("/")
  second.type("Survey rows", stray)
  expect first.value("Survey rows") == elbow
  first.click("Feet")
  expect open_tab("/").value("Survey rows") == elbow
}

test "a new survey is empty, and replacing an untouched example needs no Undo" {
  tab = open_tab("/")
  expect tab.count(css(".entry")) == 2
  tab.click("New survey")
  expect tab.value("Survey rows") == "" and tab.is_focused("Survey rows")
  expect tab.count(css(".entry")) == 0 and not tab.is_visible("Undo")
}

test "Undo brings back a survey and its inflows, even after two examples" {
  tab = open_with(elbow)
  add_inflow(tab, "200")
  pick_example(tab, :horizontal)
  pick_example(tab, :muddled)
  tab.click("Undo")
  expect tab.value("Survey rows") == elbow and tab.texts(css(".entry b")) == ["Inflow at 200.0 m"]
}

test "an Undo that would lose a newly pasted survey can itself be undone" {
  tab = open_with(elbow)
  tab.click("New survey")
  tab.type("Survey rows", stray)
  tab.click("Undo")
  expect tab.value("Survey rows") == elbow
  tab.click("Undo")
  expect tab.value("Survey rows") == stray
}

test "each example shows what its title says, in a view that starts over" {
  tab = open_tab("/")
  tab.type("Turn the side view", "270")
  pick_example(tab, :horizontal)
  expect tab.texts(css(".flag.suspect")) == ["Line 74"]
    and tab.texts(css(".flag.sharp")) == ["Line 45"]
  expect tab.is_disabled("Widest")
  pick_example(tab, :muddled)
  expect tab.texts(css(".problems button")) == ["Line 14", "Line 17"]
}

test "the stations download with their suspects in, and read back as the same survey" {
  set_time_limit(120s)
  tab = open_with(stray)
  lines = downloaded(tab, "Stations as CSV")
  expect lines == [
    "MD (m),Inclination (deg),Azimuth (deg),TVD (m),North (m),East (m),Offset (m),Dogleg (deg per 30 m),Finding",
    "0,90,90,0.00,0.00,0.00,0.00,0.00,",
    "30,90,90,0.00,0.00,30.00,30.00,0.00,",
    "60,90,180,0.00,-19.10,49.10,52.68,90.00,Suspect",
    "90,90,90,0.00,-38.20,68.20,78.17,90.00,Bends back",
    "120,90,90,0.00,-38.20,98.20,105.36,0.00,",
  ]
  tab.type("Survey rows", lines.join("\n"))
  expect downloaded(tab, "Stations as CSV") == lines
}

test "the inflows download with their positions, but nothing does while a row needs fixing" {
  tab = open_with(elbow)
  add_inflow(tab, "200", "Fault, upper")
  add_inflow(tab, "600")
  expect downloaded(tab, "Inflows as CSV")[1..]
    == [`"Fault, upper",200,195.49,0.00,25.59,25.59`, "Inflow,600,,,,"]
  tab.type("Survey rows", "{elbow}\n450 90 90")
  expect tab.is_disabled("Download")
}

test "a dropped file is opened in its header's unit, and one that isn't text is refused" {
  tab = open_tab("/")
  drop_bytes(tab, "well.csv", concat(["MD (ft),Inc (", [0xb0], "),Azi\r\n0,0,0\r\n300,90,90"]))
  expect becomes_true(5s, () => tab.is_visible("30.00° per 100 ft"))
  expect tab.count(css(".entry")) == 0

  drop_bytes(tab, "well.xlsx", [80, 75, 3, 4, 0, 0], "application/zip")
  expect becomes_true(5s, () => tab.has_text(css(".toasts"), "well.xlsx couldn't be opened"))
  expect tab.is_visible("30.00° per 100 ft")
}

test "pasting over an example drops its invented inflows, and keeps the person's own" {
  tab = open_tab("/")
  add_inflow(tab, "200", "Mine")
  tab.type("Survey rows", "")
  tab.paste("Survey rows", elbow)
  expect tab.texts(css(".entry b")) == ["Mine at 200.0 m"] and tab.value("Survey rows") == elbow
}

test "a file can be chosen with the Open button" {
  tab = open_tab("/")
  choose_file(tab, elbow, "elbow.txt", "text/plain")
  expect tab.value("Survey rows") == elbow
}

test "a downloaded depth doesn't outgrow its distance, where that's in thousandths" {
  // This is a row every 30 ft, in metres.
  tab = open_with("9.144 0 0\n18.288 0 0")
  depths = downloaded(tab, "Stations as CSV")[1..].map(line => line.split(',').list()[3].to_float())
  expect depths == [9.144, 18.288]
}

test "a tab's well outlasts a reload after another tab has started a new survey" {
  set_time_limit(120s)
  first = open_with(elbow)
  second = open_tab("/")
  second.click("New survey")
  second.close()
  first.reload()
  expect first.value("Survey rows") == elbow
}

type TabStep = edit_first | edit_second | reload_first | reload_second

test "a tab only ever shows its own well, and a new one gets the last that was changed" {
  set_time_limit(120s)
  tabs = [open_with("Well 0"), open_tab("/")]
  var wells: List<Text> = ["Well 0", "Well 0"], latest = "Well 0"

  // Each kind of step comes straight after each kind.
  steps = TabStep.all.flat_map(step => TabStep.all.flat_map(next => [step, next]))
  for count, step in steps + [TabStep.edit_first, :reload_second] {
    at = if step is :edit_first | :reload_first { 0 } else { 1 }
    if step is :edit_first | :edit_second {
      latest = "Well {count + 1}"
      wells[at] = latest
      tabs[at].type("Survey rows", latest)
    } else {
      tabs[at].reload()
    }

    expect tabs.map(tab => tab.value("Survey rows")) == wells
  }

  expect open_tab("/").value("Survey rows") == latest
}

test "a well that can't be saved stays open, and the page says so" {
  tab = open_with(elbow)
  tab.set_storage_full(true)
  tab.type("Survey rows", stray)
  expect tab.value("Survey rows") == stray and tab.has_text(css("body"), "saved")
}

test "a file in an old encoding may have degree signs on its numbers" {
  tab = open_tab("/")
  drop_bytes(tab, "well.csv", concat(["30,1.5", [0xb0], ",45", [0xb0]]))
  expect becomes_true(5s, () => tab.value("Survey rows") == "30,1.5°,45°")
  expect tab.texts(css(".dials b")) == ["1.5°", "45° NE"]
}

fn download_items(tab: BrowserTab) -> List<Text> {
  tab.click("Download")
  items = tab.texts(css("[role=menuitem]"))
  tab.press("escape")
  items
}

test "the stations download in feet, and that file opens as the same well in feet" {
  set_time_limit(120s)
  tab = open_with(elbow)
  expect download_items(tab)
    == ["Stations as CSV", "Inflows as CSV", "Stations in feet", "Inflows in feet"]
  expect downloaded(tab, "Stations in feet") == [
    "MD (ft),Inclination (deg),Azimuth (deg),TVD (ft),North (ft),East (ft),Offset (ft),Dogleg (deg per 100 ft),Finding",
    "0.00,0,0,0.00,0.00,0.00,0.00,0.00,",
    "328.08,0,0,328.08,0.00,0.00,0.00,0.00,",
    "1312.34,90,90,954.68,0.00,626.59,626.59,9.14,Sharp bend",
    "1640.42,90,90,954.68,0.00,954.68,954.68,0.00,",
  ]

  expect tab.value("Survey rows") == elbow and tab.is_visible("5.00° per 30 m")
  expect downloaded(tab, "Stations as CSV")[4] == "500,90,90,290.99,0.00,290.99,290.99,0.00,"
  expect tab.downloads().map(file => file.name) == ["stations-ft.csv", "stations.csv"]

  drop_bytes(tab, "stations-ft.csv", tab.downloads()[0].body)
  expect becomes_true(5s, () => tab.is_visible("5.00° per 100 ft"))
  expect tab.count(css(".problems button")) == 0
  expect table_rows(tab)[3] == "5 | 1,640.42 | 90.00 | 90.00 | 954.68 | 954.68 | 0.00"
  expect download_items(tab)[2..] == ["Stations in metres", "Inflows in metres"]
}

test "the inflows download in feet once there are some" {
  set_time_limit(120s)
  tab = open_with(elbow)
  tab.click("Download")
  expect tab.is_disabled("Inflows in feet") and tab.is_enabled("Stations in feet")
  tab.press("escape")
  add_inflow(tab, "250")
  add_inflow(tab, "600")
  expect downloaded(tab, "Inflows in feet") == [
    "Name,MD (ft),TVD (ft),North (ft),East (ft),Offset (ft)",
    "Inflow,820.21,771.15,0.00,183.53,183.53",
    "Inflow,1968.50,,,,",
  ]

  _ = downloaded(tab, "Inflows as CSV")
  expect tab.downloads().map(file => file.name) == ["inflows-ft.csv", "inflows.csv"]
}

test "a well in feet downloads in metres" {
  set_time_limit(120s)
  tab = open_with("0 0 0\n1000 30 45\n2500 30 45")
  tab.click("Feet")
  add_inflow(tab, "2000")
  expect downloaded(tab, "Stations in metres") == [
    "MD (m),Inclination (deg),Azimuth (deg),TVD (m),North (m),East (m),Offset (m),Dogleg (deg per 30 m),Finding",
    "0.00,0,0,0.00,0.00,0.00,0.00,0.00,",
    "304.80,30,45,291.06,55.15,55.15,77.99,2.95,",
    "762.00,30,45,687.01,216.79,216.79,306.59,0.00,",
  ]

  expect downloaded(tab, "Inflows in metres")[1] == "Inflow,609.60,555.03,162.91,162.91,230.39"
  expect tab.downloads().map(file => file.name) == ["stations-m.csv", "inflows-m.csv"]
}

test "a location is converted too, and the well that's open stays as it was" {
  set_time_limit(120s)
  tab = open_with(deep)
  set_tie_in(tab, "1000 900 100 200")
  set_wellhead(tab)
  tab.type("Correction (°)", "90")
  add_inflow(tab, "999")
  add_inflow(tab, "1200")
  plain = ["Stations as CSV", "Inflows as CSV"].map(item => downloaded(tab, item))
  before = (tab.screen(), tab.value("Survey rows"), location_of(tab))

  lines = downloaded(tab, "Stations in feet")
  expect lines[0].ends_with(",Corrected azimuth (deg),Easting (ft),Northing (ft),Elevation (ft)")
  expect lines[1]
    == "3280.84,60,90,2952.76,328.08,656.17,733.62,,,180,1681578.74,23290239.83,-2255.58"
  expect lines[3]
    == "3937.01,60,90,3280.84,-240.17,656.17,698.74,0.00,,180,1681578.74,23289671.57,-2583.66"
  expect downloaded(tab, "Inflows in feet")[1..].map(line => line.replace(`"`, "")) == [
    "Inflow,3277.56,,,,,,,",
    "Inflow,3937.01,3280.84,-240.17,656.17,698.74,1681578.74,23289671.57,-2583.66",
  ]

  expect (tab.screen(), tab.value("Survey rows"), location_of(tab)) == before
  tab.reload()
  expect ["Stations as CSV", "Inflows as CSV"].map(item => downloaded(tab, item)) == plain
  tab.type("Correction (°)", "181")
  expect tab.is_disabled("Download")
}

test "a converted dogleg is for the file's unit, and its finding is the page's" {
  set_time_limit(120s)
  tab = open_with("0 40 90\n30 44.95 90")
  expect downloaded(tab, "Stations in feet")[2].ends_with(",5.03,")
  tab.type("Survey rows", stray)
  lines = downloaded(tab, "Stations in feet")
  expect lines.size == 6 and lines[3].ends_with(",91.44,Suspect")
}

test "a converted distance may be beyond what can be typed" {
  tab = open_with("0 90 90\n100000 90 90")
  expect downloaded(tab, "Stations in feet")[2]
    == "328083.99,90,90,0.00,0.00,328083.99,328083.99,0.00,"
}

test "a Download menu that's already open saves nothing once a row or the header needs fixing" {
  set_time_limit(120s)
  tab = open_with(elbow)
  for survey in ["0 0 0\n300 10 45\n200 20 45\n900 30 45", "MD,Azi,Angle\n0,0,0"] {
    tab.type("Survey rows", elbow)
    tab.click("Download")
    drop_file(tab, survey)
    expect tab.is_disabled("Stations as CSV") and tab.is_disabled("Stations in feet")
    tab.press("enter")
    tab.press("escape")
    expect tab.downloads().is_empty()
  }
}

test "downloads wait while the page's unit isn't the header's" {
  set_time_limit(120s)
  survey = "MD (ft),Inc,Azi\n0,0,0\n1000,0,0"
  tab = open_with(survey)
  add_inflow(tab, "500")
  expect table_rows(tab).size == 2 and tab.is_disabled("Download")
  tab.click("Use feet")
  expect downloaded(tab, "Stations in metres")[2].starts_with("304.80,0,0,304.80,")
  expect downloaded(tab, "Inflows in metres")[1].starts_with("Inflow,152.40,152.40,")
  tab.click("Metres")
  expect tab.is_disabled("Download")
  tab.type("Survey rows", survey.replace(" (ft)", ""))
  expect tab.is_enabled("Download")
}

test "a file opens in the unit of its distance's title, or else of the line of units below" {
  set_time_limit(120s)
  tab = open_with("")
  rows = "0,0,0\n1000,0,0"
  for (survey, before, after) in [
    ("MD,Inc,Azi\n(ft),(deg),(deg)\n{rows}", Unit.metres, Unit.feet),
    ("MD (ftKB),Inc,Azi\n{rows}", :metres, :feet),
    ("MD (ft),Angle,Azi\n{rows}", :metres, :feet),
    ("MD Inc Azi\n(ft) (deg) (deg)\n0 0 0\n1000 0 0", :metres, :feet),
    ("Rig floor 30 ft\nMD,Inc,Azi\n{rows}", :metres, :metres),
    ("MD (m),Inc,Azi\n(ft),(deg),(deg)\n{rows}", :metres, :metres),
    ("MD,Inc,Azi,Elevation (ft)\n0,0,0,700\n1000,0,0,-2581", :metres, :metres),
    ("MD (mRKB),Inc,Azi\n{rows}", :feet, :metres),
  ] {
    tab.click(before.label)
    drop_file(tab, survey)
    expect tab.texts(css(".segmented [aria-pressed=true]")) == [after.label]
    expect tab.count(css(".unit-warning")) == 0 and tab.is_enabled("Download")
  }
}

const first_well = "0,0,0\n500,10,45\n1000,20,45\n"
const second_well = "MD,Inc,Azi\n0,0,0\n300,5,100\n600,15,100\n900,25,100\n"

// The browser can undo the deleting of this well's last row.
fn open_with_row_deleted() -> BrowserTab {
  tab = open_with("{first_well}1500,30,45")
  tab.press("shift+home")
  tab.press("backspace")
  expect tab.value("Survey rows") == first_well
  tab
}

const undo_and_redo = ["ctrl+z", "ctrl+z", "ctrl+z", "ctrl+shift+z", "ctrl+shift+z", "ctrl+shift+z"]

test "the undo keys reach back only to when a file was opened, and the button to the last well" {
  set_time_limit(120s)
  tab = open_with_row_deleted()
  choose_file(tab, second_well)
  for focused in ["Metres", "Survey rows"] {
    tab.focus(focused)
    for key in undo_and_redo {
      tab.press(key)
      expect tab.value("Survey rows") == second_well and table_rows(tab)[3].contains(" | 876.24 | ")
    }
  }

  tab.press("7")
  expect tab.value("Survey rows").size == second_well.size + 1
  tab.press("ctrl+z")
  expect tab.value("Survey rows") == second_well
  tab.click("Undo")
  expect tab.value("Survey rows") == first_well
}

type Replacement = open | drop | example | new_survey | undo_button

// What's in each of the fields that can be typed in.
fn typed_in(tab: BrowserTab) -> List<Text> {
  [tab.value("Survey rows"), tab.value(css("#inflow-distance")), tab.value("Name")]
    + location_of(tab)
}

test "however a well is replaced, the undo keys bring nothing of it into any field" {
  set_time_limit(120s)
  tab = open_with(elbow)
  replacement = Replacement.all[each(0..Replacement.all.size)]
  if replacement == :undo_button { drop_file(tab, stray) }

  // Each field's last edit is a deletion, and the very last is undone, so that it can be redone.
  fields = [css("#inflow-distance"), "Name", "Tie-in East (m)", "Correction (°)", "Survey rows"]
  for field in fields {
    tab.type(field, "12")
    tab.press("left")
    tab.press("backspace")
  }

  tab.press("5")
  tab.press("ctrl+z")
  match replacement {
    :open => choose_file(tab, second_well)
    :drop => drop_file(tab, second_well)
    :example => pick_example(tab, :muddled)
    :new_survey => tab.click("New survey")
    :undo_button => tab.click("Undo")
  }

  replaced = typed_in(tab)
  for key in ["ctrl+shift+z"] + List.filled(12, "ctrl+z") + List.filled(12, "ctrl+shift+z") {
    tab.press(key)
    expect typed_in(tab) == replaced
  }
}

test "a field keeps the focus when a file is dropped" {
  tab = open_with(elbow)
  for (field, survey) in [("Survey rows", stray), ("Easting (m)", deep)] {
    tab.focus(field)
    drop_file(tab, survey)
    expect tab.is_focused(field)
  }
}

test "a well in feet with a tie-in, a correction and an elevation downloads in metres" {
  set_time_limit(120s)
  tab = open_with("")
  drop_file(tab, "MD (ft),Inc,Azi\n1000,30,45\n1100,33,45")
  set_tie_in(tab, "1000 950 100 200", :feet)
  tab.type("Correction (°)", "−50")
  tab.type("Elevation (ft)", "500")
  add_inflow(tab, "1050")
  expect downloaded(tab, "Stations in metres")[1..] == [
    "304.80,30,45,289.56,30.48,60.96,68.16,,,355,-137.16",
    "335.28,33,45,315.55,46.34,59.57,75.48,2.95,,355,-163.15",
  ]

  expect downloaded(tab, "Inflows in metres")[1..]
    == [`"Inflow","320.04","302.66","38.24","60.28","71.39","-150.26"`]
}

test "a file of 1,000,000 bytes opens, and one with a byte more leaves the well as it was" {
  set_time_limit(120s)
  tab = open_with("")
  largest = "0,0,0\n300,10,45\n# ".pad_end(1_000_000, 'x')
  drop_file(tab, largest)
  expect table_rows(tab).last() == "2 | 300.00 | 10.00 | 45.00 | 298.48 | 26.11 | 1.00"

  drop_bytes(tab, "larger.csv", "{largest.replace("300", "600")}x".bytes)
  expect becomes_true(5s, () => tab.has_text(css(".toasts"), "larger.csv couldn't be opened"))
  expect table_rows(tab).last() == "2 | 300.00 | 10.00 | 45.00 | 298.48 | 26.11 | 1.00"
}

test "a file's lines may end with a carriage return alone" {
  tab = open_with("")
  drop_bytes(tab, "well.csv", "MD,Inc,Azi\r0,0,0\r300,10,45".bytes)
  expect becomes_true(5s, () => table_rows(tab).size == 2)
  expect table_rows(tab)[1] == "3 | 300.00 | 10.00 | 45.00 | 298.48 | 26.11 | 1.00"
}
