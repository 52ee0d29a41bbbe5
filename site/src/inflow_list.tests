import test_tabs { css, open_tab }
import ./browsing { add_inflow, elbow, is_near, open_with, points_of, side_view, stray, tap }

with test_tabs

test "an inflow's distance becomes a position on the arc" {
  tab = open_with(elbow)
  add_inflow(tab, "200", "Fault zone")

  // It's 30° round the bend, so 190.99 × sin 30° down from 100 m, and 190.99 × (1 − cos 30°) east.
  expect tab.texts(css(".entry small")) == ["True depth 195.5 m, 0.0 m north and 25.6 m east"]
  expect tab.texts(css("#details-title")) == ["Fault zone"]
  expect tab.texts(css(".facts .amount")) == ["195.5 m", "25.6 m", "30.0°"]
  expect tab.texts(css(".facts .why")) == [
    "It's 100.0 m along the arc from line 2 to line 3.",
    "It's 0.0 m north and 25.6 m east of the wellhead, on a bearing of 90° (E).",
    "The hole is heading 90° (E) here.",
  ]
  expect is_near(points_of(tab, ".from-side .drop", "transform")[0], 78.03, 270.86)
  expect tab.value("Name") == "" and tab.count(css(".opinion")) == 0
}

test "an inflow is selected by a tap on its drop" {
  tab = open_with(elbow)
  add_inflow(tab, "100")
  tab.click("Explain line 4")
  tap(tab, side_view, 34.0, 174.0)
  expect tab.texts(css(".facts .why"))[0] == "It's right at the reading on line 2."
}

test "an inflow beyond the path has no position until the survey reaches it" {
  tab = open_with(elbow)
  add_inflow(tab, "600")
  expect tab.texts(css(".entry small"))
    == ["The path doesn't reach this far, so it has no position."]
  expect tab.count(css(".drop")) == 0
  tab.type("Survey rows", "{elbow}\n700 90 90")
  expect tab.texts(css(".entry small")) == ["True depth 291.0 m, 0.0 m north and 391.0 m east"]
}

test "an inflow below a suspect reading says how much that moves it, and one above doesn't" {
  tab = open_with(stray)
  add_inflow(tab, "100")
  expect tab.texts(css(".facts .amount"))[1] == "87.0 m"
  expect tab.texts(css(".opinion p"))
    == ["Without the suspect readings, this inflow would be 44.0 m from here."]
  add_inflow(tab, "20")
  expect tab.count(css(".opinion")) == 0
}

test "a distance that's blank, mistyped or already there is refused, and what was typed is kept" {
  tab = open_with(elbow)
  add_inflow(tab, "200")
  for (typed, complaint) in [
    ("", "The distance is missing."),
    ("2oo", "The distance “2oo” isn't a number."),
    ("-1", "The distance -1 isn't from 0 to 100,000."),
    ("200.0", "There's already an inflow at that distance."),
  ] {
    add_inflow(tab, typed, "Second")
    expect tab.texts(css(".complaint")) == [complaint] and tab.value("Name") == "Second"
  }

  expect tab.count(css(".entry")) == 1
}

test "inflows are listed down the well, and removing the selected one goes back to a station" {
  tab = open_with(elbow)
  add_inflow(tab, "450", "Deep")
  add_inflow(tab, "50")
  expect tab.texts(css(".entry b")) == ["Inflow at 50.0 m", "Deep at 450.0 m"]
  tab.click("Remove the inflow at 50")
  expect tab.texts(css(".entry b")) == ["Deep at 450.0 m"]
  expect tab.texts(css("#details-title")) == ["Line 4"]
}

test "from an inflow, the arrows go to the stations on either side of it" {
  tab = open_with(elbow)
  add_inflow(tab, "200")
  tab.press_in(css(".bend-chart svg"), "left")
  expect tab.texts(css("#details-title")) == ["Line 2"]
  tab.click(css(".entry"))
  tab.press_in(css(".bend-chart svg"), "right")
  expect tab.texts(css("#details-title")) == ["Line 3"]
}

test "inflows a few metres apart share a mark, and can each be selected from the list" {
  set_time_limit(120s)
  tab = open_tab("/")
  add_inflow(tab, "2050")
  for figure in [".from-above", ".from-side"] {
    expect tab.texts(css("{figure} .drop text")) == ["1", "2–3"]
    expect tab.count(css("{figure} .tip")) == 3
  }

  for (number, depth) in [(2, "1,734.6"), (3, "1,741.2")] {
    entry = ".inflows li:nth-child({number}) .entry"
    expect tab.texts(css("{entry} small"))[0].starts_with("True depth {depth} m,")
    tab.click(css(entry))
    expect tab.texts(css(".facts .amount"))[0] == "{depth} m"
  }

  for _ in 0..5 { tab.click(css(".from-side [aria-label='Zoom in']")) }
  expect tab.texts(css(".from-side .drop text")) == ["1", "2", "3"]
}

test "a shared mark has a tip on each of its inflows, and a tap on it selects the first" {
  tab = open_with(elbow)
  add_inflow(tab, "90", "Upper")
  add_inflow(tab, "100", "Lower")
  expect is_near(points_of(tab, ".from-side .tip:has(+ .tip)", "transform")[0], 52.0, 163.55)
  expect is_near(points_of(tab, ".from-side .tip + .tip", "transform")[0], 52.0, 173.72)
  tab.click(css(".from-side .drop text"))
  expect tab.texts(css("#details-title")) == ["Upper"]
}
