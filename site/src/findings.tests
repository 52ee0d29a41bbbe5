import test_tabs { css, open_tab }
import ./browsing { elbow, is_near, open_with, points_of, stray, table_rows }

with test_tabs

test "a stray reading is singled out and explained, and stays in the calculation" {
  tab = open_with(stray)
  expect tab.texts(css(".findings h2")) == ["1 suspect reading"]
  expect tab.texts(css(".flag")) == ["Line 3"]
  expect tab.texts(css("td.finding")) == ["", "", "Suspect", "Bends back", ""]
  expect tab.texts(css(".opinion p")) == [
    "The hole swings out to this reading and back. Leaving it out would ease the bend from 90.00° to 0.00° per 30 m.",
    "Its neighbours suggest a tilt of 90.0° and a direction of 90.0°.",
    "It stays in the calculation. Without it, the path would end 44.0 m away, as the dotted line shows.",
  ]

  // The end is 98.20 m east and 38.20 m south. Without the reading, it would be 120 m east.
  expect table_rows(tab)[4] == "5 | 120.00 | 90.00 | 90.00 | 0.00 | 105.36 | 0.00"
}

test "the drawing marks the suspect, and shows the path without it only while it's selected" {
  tab = open_with(stray)
  dots = points_of(tab, ".from-above .dots")
  expect points_of(tab, ".from-above .diamond", "transform") == [dots[2]]
  arcs = points_of(tab, ".from-above .suspect-arcs")
  expect arcs.first() == dots[1] and arcs.last() == dots[3]

  // The path without it goes due east, four times as far as the second station.
  without = points_of(tab, ".from-above .comparison")
  expect is_near(without[without.size - 1], dots[0].x + 4.0 * (dots[1].x - dots[0].x), dots[0].y)
  expect without.all(point => point.x < 350.0)

  tab.click("Explain line 4")
  expect tab.texts(css(".opinion h3")) == ["Bends back from a suspect reading"]
  expect tab.has_text(css(".opinion p"), "returns here from line 3.")
  expect points_of(tab, ".from-above .comparison").is_empty()
}

test "correcting the reading clears the finding" {
  tab = open_with(stray)
  tab.click("Edit this line")
  expect tab.is_focused("Survey rows")
  tab.type("Survey rows", stray.replace("180", "90"))
  expect tab.is_visible("No suspect readings") and tab.count(css(".diamond")) == 0
  expect tab.texts(css("#details-title")) == ["Line 3"]
}

test "a real bend is sharp and not suspect, until the limit is raised to meet it" {
  tab = open_with(elbow)
  expect tab.is_visible("No suspect readings") and tab.is_visible("1 sharp bend")
  tab.click(css(".flag.sharp"))
  expect tab.texts(css(".opinion h3")) == ["Sharp bend"]
  (dots, arcs) = (points_of(tab, ".from-side .dots"), points_of(tab, ".from-side .sharp-arcs"))
  expect arcs.first() == dots[1] and arcs.last() == dots[2]
  tab.type("Limit for a sharp bend", "8.5")
  expect tab.is_visible("1 sharp bend") and tab.is_visible("8.50° per 30 m")
  tab.type("Limit for a sharp bend", "9")
  expect tab.count(css(".flag")) == 0
}

test "a path that stops at a bad row says so" {
  tab = open_with(elbow)
  expect tab.count(css(".cut-short")) == 0
  tab.type("Survey rows", "0 0 0\n30 0 0\n30 0 0\n90 0 0")
  expect tab.has_text(css(".cut-short"), "The path stops above line 3")
}

test "the two readings that were planted in the first example are found" {
  expect open_tab("/").texts(css(".flag")) == ["Line 43", "Line 61"]
}

test "Edit this line scrolls the survey to the suspect, and puts the caret on it" {
  tab = open_tab("/")
  tab.click("Edit this line")
  box = tab.bounding_box(css(".editor"))
  line = tab.bounding_box(css(".editor [class*=mark]", text: "1230 40.1 61.0"))
  expect box.y + 100.0 < line.y < box.y + box.height - 100.0
  tab.press("#")
  expect tab.value("Survey rows").lines()[42] == "#1230  40.1  61.0"
  expect tab.texts(css(".flag")) == ["Line 61"]
}

// A vertical well with two stray readings, of which the first leans east.
fn two_strays(second_direction: Int) -> Text {
  "0 0 0\n30 0 0\n60 20 90\n90 0 0\n120 0 0\n150 20 {second_direction}\n180 0 0\n210 0 0"
}

test "the dotted line is in sight where two suspects cancel out" {
  tab = open_with(two_strays(270))
  expect points_of(tab, ".from-above .comparison").all(point => point.x > 0.0)
}

test "the well and its dotted line are in both drawings, whichever suspect is selected" {
  set_time_limit(120s)
  tab = open_with("")
  for direction in 0..360 by 45 {
    tab.type("Survey rows", two_strays(direction))
    for suspect in ["Line 3", "Line 6"] {
      tab.click(css(".flag", text: suspect))
      for line in [
        ".from-above .comparison",
        ".from-side .comparison",
        ".from-above .hole",
        ".from-side .hole",
      ] {
        points = points_of(tab, line)
        expect not points.is_empty() and points.all(it => 0.0 < it.x < 400.0 and 0.0 < it.y < 440.0)
      }
    }
  }
}

test "the drawings stay where they are when a suspect's dotted line already fits" {
  tab = open_tab("/")
  before = points_of(tab, ".from-above .hole")
  tab.click(css(".flag", text: "Line 61"))
  expect points_of(tab, ".from-above .hole") == before
}

test "a sharp bend that one wrong reading made isn't put down to several" {
  // The well builds by 4° at each reading, so line 4 should say 12°.
  tab = open_with("0 0 45\n30 4 45\n60 8 45\n90 17 45\n120 16 45\n150 20 45")
  tab.click(css(".flag.sharp"))
  expect tab.has_text(css(".opinion p"), "one or more")
}

test "wherever a single reading is wrong, the page allows that it may be" {
  set_time_limit(120s)
  tab = open_with("")
  for wrong in 0..5 {
    for error in [3, 12] {
      var tilts = List.filled_by(6, i => 60 - i * 4)
      tilts[wrong] += error
      rows = List.filled_by(6, i => "{i * 30} {tilts[i]} 45")
      tab.type("Survey rows", rows.join("\n"))
      tab.click(css(".flag"))
      expect tab.texts(css(".opinion h3")) == ["Suspect reading"]
        or tab.has_text(css(".opinion p"), "one or more")
    }
  }
}

test "two neighbours that are both suspect name each other" {
  tab = open_with("0 20 45\n30 17 45\n60 27 45\n90 24 45")
  expect tab.texts(css(".flag.suspect")) == ["Line 2", "Line 3"]
  expect table_rows(tab)[3].starts_with("4 | 90.00 | 24.00 | 45.00 | 83.30 |")
  for (line, other) in [(2, 3), (3, 2)] {
    tab.click("Explain line {line}")
    expect tab.is_visible(
      "This reading and its neighbour on line {other} are both suspect, but perhaps only one of them is wrong."
    )
  }
}

test "a suspect by itself names no neighbour" {
  tab = open_with("0 20 45\n30 20 45\n60 30 45\n90 20 45")
  expect tab.texts(css(".flag.suspect")) == ["Line 3"]
  expect tab.texts(css(".opinion p")) == [
    "The hole swings out to this reading and back. Leaving it out would ease the bend from 10.00° to 0.00° per 30 m.",
    "Its neighbours suggest a tilt of 20.0° and a direction of 45.0°.",
    "It stays in the calculation. Without it, the path would end 5.2 m away, as the dotted line shows.",
  ]
}

test "wherever a zigzag is, each suspect names just the neighbour that's suspect too" {
  set_time_limit(120s)
  tab = open_with("")
  for (zigzag, spike) in [(1, 6), (2, 7), (5, 1), (6, 2)] {
    var tilts = List.filled_by(9, i => if i <= zigzag { 20 } else { 24 })
    tilts[zigzag] -= 3
    tilts[zigzag + 1] += 3
    tilts[spike] += 10

    // The comments keep a neighbour from being on the next line.
    tab.type("Survey rows", List.filled_by(9, i => "{i * 30} {tilts[i]} 45").join("\n# ok\n"))
    (upper, lower, alone) = (zigzag * 2 + 1, zigzag * 2 + 3, spike * 2 + 1)
    for (line, other) in [(upper, lower), (lower, upper)] {
      tab.click(css(".flag.suspect", text: "Line {line}"))
      expect tab.has_text(css(".opinion"), "its neighbour on line {other} are both suspect")
    }

    tab.click(css(".flag.suspect", text: "Line {alone}"))
    expect not tab.has_text(css(".opinion"), "both suspect")
  }
}

test "eight suspects have buttons, and the rest are counted" {
  set_time_limit(120s)
  rows = List.filled_by(41, at => "{at * 30} {if at % 4 == 2 { 30 } else { 20 }} 45")
  tab = open_with(rows.join("\n"))
  expect tab.texts(css(".findings h2")) == ["10 suspect readings"]
  expect tab.texts(css(".flag")) == List.filled_by(8, at => "Line {3 + at * 4}")
  expect tab.is_visible("and 2 more in the table")
}
