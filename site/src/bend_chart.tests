import test_tabs { css }
import ./browsing { elbow, open_with, points_of }
import ./plot { Point }

with test_tabs

test "a bar spans its arc, is as tall as its bend, and selects its station" {
  tab = open_with(elbow)

  // The bend is 9° per 30 m, from 100 to 400 m out of 500, on a chart that goes up to 10°.
  expect points_of(tab, ".bars.sharp").map(it => (it.x, it.y))
    == [(20.0, 100.0), (20.0, 10.0), (80.0, 10.0), (80.0, 100.0)]
  expect points_of(tab, ".limit-line")[0] == Point { x: 0.0, y: 50.0 }
  expect tab.texts(css(".bend-chart .scale span")) == ["10.0°", "0°"]
  tab.click(css(".bend-chart svg"))
  expect tab.texts(css("#details-title")) == ["Line 3"]
  tab.press("left")
  expect tab.texts(css("#details-title")) == ["Line 2"]
}

test "a bar that's cut off is marked with a plus" {
  expect open_with("0 0 0\n30 90 0").texts(css(".bend-chart .scale span"))[0] == "20.0°+"
}
