// What the survey's panel says about the text.
import test_tabs { css }
import ./browsing { elbow, open_with, table_rows }

with test_tabs

test "rows that are out of order are named, and the text is left as it was" {
  text = "0 0 0\n60 0 0\n30 0 0\n90 0 0\n90 0 0\n120 200 0"
  tab = open_with(text)
  expect tab.texts(css(".problems li")) == [
    "Line 3 The distance 30 isn't more than the 60 on line 2.",
    "Line 5 The distance 90 isn't more than the 90 on line 4.",
    "Line 6 The tilt 200 isn't from 0° to 180°.",
  ]
  expect tab.is_visible("3 rows need fixing") and table_rows(tab).size == 2
  tab.click("Line 5")
  expect tab.is_focused("Survey rows") and tab.value("Survey rows") == text

  tab.type("Survey rows", elbow)
  expect tab.count(css(".problems")) == 0 and table_rows(tab).size == 4
}

test "each row that can't be read is told what's wrong with it, and is passed over for the order" {
  rows = [
    "30;0;0",
    "1,250;2;45",
    "60;2;4;5",
    "60;2;361",
    "60;1e300;0",
    "60;2;the tool stuck in the hole",
    "20;2;45",
  ]

  tab = open_with(rows.join("\n"))
  expect tab.texts(css(".problems li")) == [
    "Line 2 “1,250” could be 1250 or 1.250. Write it without the comma.",
    "Line 3 There's a fourth number. Has a comma or a space cut one in two?",
    "Line 4 The direction 361 isn't from 0° to 360°.",
    "Line 5 The tilt 1e300 isn't from 0° to 180°.",
    "Line 6 The direction “the tool stuck i…” isn't a number.",
    "Line 7 The distance 20 isn't more than the 30 on line 1.",
  ]
  expect table_rows(tab).size == 1 and tab.is_disabled("Download")
}

test "a header in feet is pointed out, and in feet a bend is per 100" {
  tab = open_with("Azi,Inc,MD (ft)\n0,0,0\n90,90,300")
  expect tab.texts(css(".how-read"))
    == ["Line 1 is a header. Distance, tilt and direction are from columns 3, 2 and 1."]
  tab.click("Use feet")
  expect tab.count(css(".unit-warning")) == 0
  expect table_rows(tab)[1] == "3 | 300.00 | 90.00 | 90.00 | 190.99 | 190.99 | 30.00"
}
