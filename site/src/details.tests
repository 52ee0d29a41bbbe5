import test_tabs { BrowserTab, css, open_tab }
import ./browsing { elbow, is_near, open_with, points_of, tap }

with test_tabs

fn title(tab: BrowserTab) -> Text { tab.texts(css("#details-title"))[0] }

test "selecting a row explains its depth, offset and bend, and measures it in both drawings" {
  tab = open_with(elbow)
  tab.click("Explain line 3")
  expect tab.texts(css(".facts .amount")) == ["291.0 m", "191.0 m", "9.00° per 30 m"]
  expect tab.texts(css(".facts .why")) == [
    "400.0 m of hole ends 291.0 m below the wellhead. The last 300.0 m of it went down 191.0 m.",
    "It's 0.0 m north and 191.0 m east of the wellhead, on a bearing of 90° (E).",
    "The hole bends 90.00° in the 300.0 m from line 2, on a circle of radius 191.0 m. Its tilt grows by 90°.",
  ]
  expect tab.texts(css(".dials b")) == ["90°", "90° E"]
  expect tab.texts(css(".measure-label")) == ["191.0 m", "291.0 m"]
  expect is_near(points_of(tab, ".from-side .ring", "transform")[0], 246.28, 368.0)
  expect is_near(points_of(tab, ".from-above .ring", "transform")[0], 246.28, 220.0)
}

test "from 359 degrees to 1 is explained as two degrees" {
  tab = open_with("0 90 359\n30 90 1")
  expect tab.texts(css(".facts .amount")) == ["0.0 m", "30.0 m", "2.00° per 30 m"]
  expect tab.texts(css(".facts .why"))[2].ends_with("it turns 2° to the right, across north.")
}

test "the buttons and the arrow keys step through the stations, and stop at the ends" {
  tab = open_with(elbow)
  expect title(tab) == "Line 4" and tab.is_disabled("Station below")
  tab.click("Station above")
  expect title(tab) == "Line 3"
  tab.click("Explain line 2")
  for _ in 0..3 { tab.press("up") }
  expect title(tab) == "Line 1" and tab.is_disabled("Station above")
  tab.press("down")
  expect title(tab) == "Line 2" and tab.is_focused("Explain line 2")
}

test "the selection stays with its station when lines are added, and survives its removal" {
  tab = open_with(elbow)
  tab.click("Explain line 2")
  tab.type("Survey rows", "MD Inc Azi\n{elbow}")
  expect title(tab) == "Line 3"
    and tab.texts(css(".details hgroup p")) == ["100.0 m along the well"]
  tab.type("Survey rows", "0 0 0")
  expect title(tab) == "Line 1"
}

test "the table scrolls to the selected row, and the page stays where it is" {
  tab = open_tab("/")
  for line in ["Line 61", "Line 43"] {
    tab.click(css(".flag", text: line))
    box = tab.bounding_box(css("#station-rows"))
    row = tab.bounding_box(css("#station-rows [aria-current=true]"))
    expect box.y < row.y < box.y + box.height
    expect tab.bounding_box(css("h1")).y > 0.0
  }
}

test "a press anywhere on a row selects it" {
  tab = open_with(elbow)
  tap(tab, ".stations tr:has(#line-2)", 400.0, 12.0)
  expect title(tab) == "Line 2"
}

test "the dials' needles show this reading, and faintly the one above" {
  tab = open_with("0 10 350\n100 25 20")
  needles = [
    ":first-child .earlier",
    ":first-child .needle:not(.earlier)",
    ":last-child .earlier",
    ":last-child .needle:not(.earlier)",
  ]
  expect needles.map(needle => tab.attribute(css(".dials > {needle}"), "transform") else "")
    == ["rotate(-10)", "rotate(-25)", "rotate(350)", "rotate(20)"]
}
