import test_tabs { BrowserTab, becomes_true, css, open_tab }
import ./browsing { add_inflow, downloaded, elbow, open_with, stray }

with test_tabs

fn pick(tab: BrowserTab, example: Example) {
  tab.click("Examples")
  tab.click(example.title)
}

test "the survey, its unit, its limit and its inflows outlast a reload" {
  set_time_limit(120s)
  tab = open_with(elbow)
  tab.click("Feet")
  tab.type("Limit for a sharp bend", "7.5")
  add_inflow(tab, "200", "Fault zone")
  tab.reload()
  expect tab.value("Survey rows") == elbow and tab.is_visible("7.50° per 100 ft")
  expect tab.texts(css(".entry b")) == ["Fault zone at 200.0 ft"]
}

test "two tabs keep their own wells, and the one that was changed last is saved" {
  set_time_limit(120s)
  first = open_with(elbow)
  second = open_tab("/")
  second.type("Survey rows", stray)
  expect first.value("Survey rows") == elbow
  first.click("Feet")
  expect open_tab("/").value("Survey rows") == elbow
}

test "a new survey is empty, and replacing an untouched example needs no Undo" {
  tab = open_tab("/")
  expect tab.count(css(".entry")) == 2
  tab.click("New survey")
  expect tab.value("Survey rows") == "" and tab.is_focused("Survey rows")
  expect tab.count(css(".entry")) == 0 and not tab.is_visible("Undo")
}

test "Undo brings back a survey and its inflows, even after two examples" {
  tab = open_with(elbow)
  add_inflow(tab, "200")
  pick(tab, :horizontal)
  pick(tab, :muddled)
  tab.click("Undo")
  expect tab.value("Survey rows") == elbow and tab.texts(css(".entry b")) == ["Inflow at 200.0 m"]
}

test "an Undo that would lose a newly pasted survey can itself be undone" {
  tab = open_with(elbow)
  tab.click("New survey")
  tab.type("Survey rows", stray)
  tab.click("Undo")
  expect tab.value("Survey rows") == elbow
  tab.click("Undo")
  expect tab.value("Survey rows") == stray
}

test "each example shows what its title says, in a view that starts over" {
  tab = open_tab("/")
  tab.type("Turn the side view", "270")
  pick(tab, :horizontal)
  expect tab.texts(css(".flag.suspect")) == ["Line 74"]
    and tab.texts(css(".flag.sharp")) == ["Line 45"]
  expect tab.is_disabled("Widest")
  pick(tab, :muddled)
  expect tab.texts(css(".problems button")) == ["Line 14", "Line 17"]
}

test "the stations download with their suspects in, and read back as the same survey" {
  set_time_limit(120s)
  tab = open_with(stray)
  lines = downloaded(tab, "Stations as CSV")
  expect lines == [
    "MD (m),Inclination (deg),Azimuth (deg),TVD (m),North (m),East (m),Offset (m),Dogleg (deg per 30 m),Finding",
    "0,90,90,0.00,0.00,0.00,0.00,0.00,",
    "30,90,90,0.00,0.00,30.00,30.00,0.00,",
    "60,90,180,0.00,-19.10,49.10,52.68,90.00,Suspect",
    "90,90,90,0.00,-38.20,68.20,78.17,90.00,Bends back",
    "120,90,90,0.00,-38.20,98.20,105.36,0.00,",
  ]
  tab.type("Survey rows", lines.join("\n"))
  expect downloaded(tab, "Stations as CSV") == lines
}

test "the inflows download with their positions, but nothing does while a row needs fixing" {
  tab = open_with(elbow)
  add_inflow(tab, "200", "Fault, upper")
  add_inflow(tab, "600")
  expect downloaded(tab, "Inflows as CSV")[1..]
    == [`"Fault, upper",200,195.49,0.00,25.59,25.59`, "Inflow,600,,,,"]
  tab.type("Survey rows", "{elbow}\n450 90 90")
  expect tab.is_disabled("Download")
}

test "a dropped file is opened in its header's unit, and one that isn't text is refused" {
  tab = open_tab("/")
  tab.add_file("well.csv", "text/csv", concat([
    "MD (ft),Inc (",
    [0xb0],
    "),Azi\r\n0,0,0\r\n300,90,90",
  ]))
  tab.drop_files(css(".page"), ["well.csv"])
  expect becomes_true(5s, () => tab.is_visible("30.00° per 100 ft"))
  expect tab.count(css(".entry")) == 0

  tab.add_file("well.xlsx", "application/zip", [80, 75, 3, 4, 0, 0])
  tab.drop_files(css(".page"), ["well.xlsx"])
  expect becomes_true(5s, () => tab.has_text(css(".toasts"), "well.xlsx couldn't be opened"))
  expect tab.is_visible("30.00° per 100 ft")
}

test "pasting over an example drops its invented inflows, and keeps the person's own" {
  tab = open_tab("/")
  add_inflow(tab, "200", "Mine")
  tab.type("Survey rows", "")
  tab.paste("Survey rows", elbow)
  expect tab.texts(css(".entry b")) == ["Mine at 200.0 m"] and tab.value("Survey rows") == elbow
}

test "a file can be chosen with the Open button" {
  tab = open_tab("/")
  tab.add_file("elbow.txt", "text/plain", elbow.bytes)
  tab.type(css(".toolbar input[type=file]"), "elbow.txt")
  expect becomes_true(5s, () => tab.value("Survey rows") == elbow)
}

test "a downloaded depth doesn't outgrow its distance, where that's in thousandths" {
  // This is a row every 30 ft, in metres.
  tab = open_with("9.144 0 0\n18.288 0 0")
  depths = downloaded(tab, "Stations as CSV")[1..].map(line => line.split(',').list()[3].to_float())
  expect depths == [9.144, 18.288]
}

test "a tab's well outlasts a reload after another tab has started a new survey" {
  set_time_limit(120s)
  first = open_with(elbow)
  second = open_tab("/")
  second.click("New survey")
  second.close()
  first.reload()
  expect first.value("Survey rows") == elbow
}

type TabStep = edit_first | edit_second | reload_first | reload_second

test "a tab only ever shows its own well, and a new one gets the last that was changed" {
  set_time_limit(120s)
  tabs = [open_with("Well 0"), open_tab("/")]
  var wells: List<Text> = ["Well 0", "Well 0"], latest = "Well 0"

  // Each kind of step comes straight after each kind.
  steps = TabStep.all.flat_map(step => TabStep.all.flat_map(next => [step, next]))
  for count, step in steps + [TabStep.edit_first, :reload_second] {
    at = if step is :edit_first | :reload_first { 0 } else { 1 }
    if step is :edit_first | :edit_second {
      latest = "Well {count + 1}"
      wells[at] = latest
      tabs[at].type("Survey rows", latest)
    } else {
      tabs[at].reload()
    }

    expect tabs.map(tab => tab.value("Survey rows")) == wells
  }

  expect open_tab("/").value("Survey rows") == latest
}

test "a well that can't be saved stays open, and the page says so" {
  tab = open_with(elbow)
  tab.set_storage_full(true)
  tab.type("Survey rows", stray)
  expect tab.value("Survey rows") == stray and tab.has_text(css("body"), "saved")
}

test "a file in an old encoding may have degree signs on its numbers" {
  tab = open_tab("/")
  tab.add_file("well.csv", "text/csv", concat(["30,1.5", [0xb0], ",45", [0xb0]]))
  tab.drop_files(css(".page"), ["well.csv"])
  expect becomes_true(5s, () => tab.value("Survey rows") == "30,1.5°,45°")
  expect tab.texts(css(".dials b")) == ["1.5°", "45° NE"]
}
