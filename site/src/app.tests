import test_tabs { css, open_tab }
import ./browsing { add_inflow, downloaded, elbow, open_with, table_rows }

with test_tabs

test "the table gives each pasted row's depth, offset and bend" {
  expect table_rows(open_with(elbow)) == [
    "1 | 0.00 | 0.00 | 0.00 | 0.00 | 0.00 | 0.00",
    "2 | 100.00 | 0.00 | 0.00 | 100.00 | 0.00 | 0.00",
    "3 | 400.00 | 90.00 | 90.00 | 290.99 | 190.99 | 9.00",
    "4 | 500.00 | 90.00 | 90.00 | 290.99 | 290.99 | 0.00",
  ]
}

test "rows that are out of order are named, and the text is left as it was" {
  text = "0 0 0\n60 0 0\n30 0 0\n90 0 0\n90 0 0\n120 200 0"
  tab = open_with(text)
  expect tab.texts(css(".problems li")) == [
    "Line 3 The distance 30 isn't more than the 60 on line 2.",
    "Line 5 The distance 90 isn't more than the 90 on line 4.",
    "Line 6 The tilt 200 isn't from 0° to 180°.",
  ]
  expect tab.is_visible("3 rows need fixing") and table_rows(tab).size == 2
  tab.click("Line 5")
  expect tab.is_focused("Survey rows") and tab.value("Survey rows") == text

  tab.type("Survey rows", elbow)
  expect tab.count(css(".problems")) == 0 and table_rows(tab).size == 4
}

test "each row that can't be read is told what's wrong with it, and is passed over for the order" {
  rows = [
    "30;0;0",
    "1,250;2;45",
    "60;2;4;5",
    "60;2;361",
    "60;1e300;0",
    "60;2;the tool stuck in the hole",
    "20;2;45",
  ]

  tab = open_with(rows.join("\n"))
  expect tab.texts(css(".problems li")) == [
    "Line 2 “1,250” could be 1250 or 1.250. Write it without the comma.",
    "Line 3 There's a fourth number. Has a comma or a space cut one in two?",
    "Line 4 The direction 361 isn't from 0° to 360°.",
    "Line 5 The tilt 1e300 isn't from 0° to 180°.",
    "Line 6 The direction “the tool stuck i…” isn't a number.",
    "Line 7 The distance 20 isn't more than the 30 on line 1.",
  ]
  expect table_rows(tab).size == 1 and tab.is_disabled("Download")
}

test "a header in feet is pointed out, and in feet a bend is per 100" {
  tab = open_with("Azi,Inc,MD (ft)\n0,0,0\n90,90,300")
  expect tab.texts(css(".how-read"))
    == ["Line 1 is a header. Distance, tilt and direction are from columns 3, 2 and 1."]
  tab.click("Use feet")
  expect tab.count(css(".unit-warning")) == 0
  expect table_rows(tab)[1] == "3 | 300.00 | 90.00 | 90.00 | 190.99 | 190.99 | 30.00"
}

test "the page opens with a well, and says what to do when there's none" {
  tab = open_tab("/")
  expect not tab.is_visible("No path yet") and tab.count(css(".problems")) == 0
  tab.type("Survey rows", "")
  expect tab.is_visible("No path yet")
}

test "the page fits a phone, a tablet and a laptop" {
  tab = open_tab("/")
  for width in [360, 900, 1280] {
    tab.resize(width, 800)
    expect not tab.overflows_horizontally(css("html"))
  }
}

test "a gyro survey with a row for each of 5,000 metres is read to its end" {
  set_time_limit(120s)

  // The tilt grows steadily to 50°, which is a circle of radius 5,729.58 m, but for one slip.
  rows = List.filled_by(5001, i => "{i}\t{if i == 100 { 2.0 } else { F64(i) / 100.0 }}\t90")
  tab = open_with("")
  tab.paste("Survey rows", rows.join("\n"))
  expect tab.texts(css(".flag")) == ["Line 101"]
  add_inflow(tab, "5000")
  expect tab.texts(css(".facts .amount")) == ["4,389.1 m", "2,046.7 m", "50.0°"]
  lines = downloaded(tab, "Stations in feet")
  expect lines.size == 5002 and lines[5001].starts_with("16404.20,50,90,14399.97,")
}

test "pressing and typing at random never breaks the page" {
  set_time_limit(120s)
  open_tab("/").run_random_steps(60)
}

test "README.md's example runs as it's shown" {
  set_time_limit(120s)
  tab = open_with("MD (m),Inc,Azi\n0,0,0\n300,10,45\n330,11,45\n360,21,45\n390,13,45\n420,14,45")
  expect table_rows(tab).last() == "7 | 420.00 | 14.00 | 45.00 | 414.61 | 55.61 | 1.00"
  expect tab.texts(css(".findings h2")) == ["1 suspect reading"]
  expect tab.texts(css(".flag")) == ["Line 5"]
  expect tab.texts(css(".opinion p"))[1..] == [
    "Its neighbours suggest a tilt of 12.0° and a direction of 45.0°.",
    "It stays in the calculation. Without it, the path would end 4.7 m away, as the dotted line shows.",
  ]

  add_inflow(tab, "400")
  expect tab.texts(css(".entry small")) == ["True depth 395.2 m, 36.0 m north and 36.0 m east"]
}
