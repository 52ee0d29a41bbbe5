import test_tabs { BrowserTab, css }
import ./browsing { add_inflow, elbow, is_near, open_with, points_of, side_view, tap }
import ./helpers { drawn_by, gap_to, pixel }

with test_tabs

// The elbow is 290.99 m wide and as deep. That fills the 296 units from x = 52 to 348, at 1.0172
// units to the metre, and from the side it runs from y = 72 to 368.

test "from the side, the elbow goes down, curves and runs level" {
  tab = open_with(elbow)
  dots = points_of(tab, ".from-side .dots")
  expect dots.size == 4 and is_near(dots[0], 52.0, 72.0) and is_near(dots[1], 52.0, 173.72)
  expect is_near(dots[2], 246.28, 368.0) and is_near(dots[3], 348.0, 368.0)

  // Halfway round the bend, it's 55.94 m across and 235.05 m down.
  expect points_of(tab, ".from-side .hole").any(point => is_near(point, 108.9, 311.1))
  expect tab.texts(css(".from-side .tick.down")) == ["0", "100", "200", "300"]
  expect tab.is_visible("Along 90°") and tab.is_visible("E →")
}

test "from above, a well that heads south-west goes down and to the left" {
  tab = open_with("0 90 225\n400 90 225")
  dots = points_of(tab, ".from-above .dots")
  expect is_near(dots[0], 348.0, 72.0) and is_near(dots[1], 52.0, 368.0)

  // The side view's line runs south-west too.
  section = points_of(tab, ".section-line")
  (across, down) = (section[1].x - section[0].x, section[1].y - section[0].y)
  expect down > 0.0 and across.is_near(-down, 0.05)
  expect tab.texts(css(".from-above .tick.across")) == ["300 W", "200 W", "100 W", "0"]
  expect tab.texts(css(".from-above .tick.down")) == ["0", "100 S", "200 S", "300 S"]
}

test "the side view can be turned, and turned back" {
  tab = open_with(elbow)
  tab.type("Turn the side view", "270")
  expect is_near(points_of(tab, ".from-side .dots")[3], 52.0, 368.0) and tab.is_visible("W →")
  tab.click("Widest")
  expect is_near(points_of(tab, ".from-side .dots")[3], 348.0, 368.0)
}

test "a tap selects the station near it, and a tap on bare rock selects nothing" {
  tab = open_with(elbow)
  tap(tab, side_view, 60.0, 180.0)
  expect tab.texts(css("#details-title")) == ["Line 2"]
  tap(tab, side_view, 250.0, 200.0)
  expect tab.texts(css("#details-title")) == ["Line 2"]
}

test "zooming centres the selected station and refines the grid, and a drag pans but doesn't select" {
  tab = open_with(elbow)
  tab.click("Explain line 3")
  for _ in 0..2 { tab.click(css(".from-side [aria-label='Zoom in']")) }
  dots = points_of(tab, ".from-side .dots")
  expect is_near(dots[2], 200.0, 220.0) and is_near(dots[3], 606.89, 220.0)
  expect tab.texts(css(".from-side .tick.down")) == ["260", "280", "300", "320"]

  tab.point_at(css(side_view), 380.0, 220.0)
  tab.pointer_down()
  tab.point_at(css(side_view), 30.0, 220.0)
  tab.pointer_up()
  expect points_of(tab, ".from-side .dots")[3].x.is_near(256.89, 2.0)
  expect tab.texts(css("#details-title")) == ["Line 3"]
  tap(tab, side_view, 257.0, 220.0)
  expect tab.texts(css("#details-title")) == ["Line 4"]

  tab.press("0")
  expect is_near(points_of(tab, ".from-side .dots")[3], 348.0, 368.0)
}

// Puts two fingers on the side view, level with each other, and slides them until they're `to`
// apart. The point halfway between them stays where it is.
fn pinch(tab: BrowserTab, middle: Point, from: F64, to: F64) {
  for (finger, side) in [(1, -0.5), (2, 0.5)] {
    tab.finger_down(css(side_view), middle.x + side * from, middle.y, finger: finger)
  }

  for (finger, side) in [(1, -0.5), (2, 0.5)] {
    tab.finger_move(css(side_view), middle.x + side * to, middle.y, finger: finger)
  }

  for finger in 1..=2 { tab.finger_up(finger) }
}

test "a pinch zooms one drawing about the fingers, selects nothing, and can be undone" {
  tab = open_with(elbow)
  from_above = points_of(tab, ".from-above .dots")

  // The fingers are within reach of the station on line 3, and everything doubles about them.
  middle = Point { x: 240.0, y: 350.0 }
  pinch(tab, middle, 40.0, 80.0)
  dots = points_of(tab, ".from-side .dots")
  expect is_near(dots[0], -136.0, -206.0) and is_near(dots[3], 456.0, 386.0)
  expect points_of(tab, ".from-above .dots") == from_above
  expect tab.texts(css("#details-title")) == ["Line 4"]

  // Closing them further than they opened goes no further out than the whole well.
  pinch(tab, middle, 200.0, 40.0)
  whole = points_of(tab, ".from-side .dots")
  expect is_near(whole[0], 52.0, 72.0) and is_near(whole[3], 348.0, 368.0)
}

test "pinching stops at the greatest zoom" {
  tab = open_with(elbow)
  for _ in 0..3 { pinch(tab, Point { x: 200.0, y: 220.0 }, 40.0, 320.0) }
  dots = points_of(tab, ".from-side .dots")
  expect (dots[3].x - dots[0].x).is_near(296.0 * 64.0, 0.05)
  expect tab.is_disabled(css(".from-side [aria-label='Zoom in']"))
}

// A tab's wheel can't be turned with Ctrl held, so test/wheel.py does that.
test "the wheel alone scrolls the page, and leaves even a zoomed drawing as it is" {
  tab = open_with(elbow)
  tab.resize(1280, 700)
  tab.click(css(".from-side [aria-label='Zoom in']"))
  (dots, top) = (points_of(tab, ".from-side .dots"), tab.bounding_box(css(side_view)).y)
  tab.scroll_by(css(side_view), 0.0, 60.0)
  expect points_of(tab, ".from-side .dots") == dots
  expect tab.bounding_box(css(side_view)).y < top
}

fn line_of(tab: BrowserTab, selector: Str) -> List<Point> {
  drawn_by(tab.attribute(css(selector), "d") else panic("it isn't a path"))
}

fn place_of(tab: BrowserTab, selector: Str) -> Point { points_of(tab, selector, "transform")[0] }

// The compass direction in which a line on the map goes on from the corner that's nearest a point,
// or comes to it if `step` is -1.
fn heading_at(line: [Point], point: Point, step: Int) -> F64 {
  by_gap = line.map(corner => (corner - point).length())
  var at = by_gap.find(by_gap.min() else 0.0) else panic("the line is empty")
  while by_gap[at] < 1.0 { at += step }
  along = (line[at] - point) * F64(step)
  along.x.atan2(-along.y).to_degrees()
}

test "from above, a near-vertical well curves through its stations and its inflow" {
  set_time_limit(120s)
  tab = open_with("0 0.5 0\n1000 0.5 90\n2000 0.5 180")
  add_inflow(tab, "500")

  // The well spans less than 10 m, so it's drawn at 29.6 units to the metre.
  (line, wellhead) = (line_of(tab, ".from-above .hole"), place_of(tab, ".from-above .wellhead"))
  (inflow, second, end) = (
    wellhead + Point { x: 1.09, y: -3.27 } * 29.6,
    wellhead + Point { x: 4.36, y: -4.36 } * 29.6,
    wellhead + Point { x: 8.73 } * 29.6,
  )
  expect (place_of(tab, ".from-above .drop") - inflow).length() < pixel
  expect [inflow, second, end].all(point => gap_to(line, point) < pixel)
  expect heading_at(line, wellhead, 1).is_near(0.0, 3.0)
  expect [-1, 1].all(step => heading_at(line, second, step).is_near(90.0, 3.0))
  expect heading_at(line, end, -1).is_near(180.0, 3.0)

  for figure in [".from-above", ".from-side"] {
    for _ in 0..6 { tab.click(css("{figure} [aria-label='Zoom in']")) }
    expect tab.is_disabled(css("{figure} [aria-label='Zoom in']"))
    expect gap_to(line_of(tab, "{figure} .hole"), place_of(tab, "{figure} .drop")) < pixel
  }
}
