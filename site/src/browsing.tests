// Helpers for the page's tests.
import test_tabs { BrowserTab, becomes_true, css, open_tab }
import ./examples { Example }
import ./helpers { points_in }
import ./location { Field }
import ./plot { Point }
import ./unit { Unit }

// Down 100 m, round a quarter circle of radius 600/π = 190.99 m, and then 100 m due east.
pub const elbow = "0 0 0\n100 0 0\n400 90 90\n500 90 90"

pub fn open_with(survey: Str) -> BrowserTab {
  tab = open_tab("/")
  tab.click("New survey")
  tab.type("Survey rows", survey)
  tab
}

// It doesn't wait, since the page may change the file's text or refuse it.
pub fn drop_bytes(tab: BrowserTab, name: Str, content: [u8], kind: Str = "text/csv") {
  tab.add_file(name, kind, content)
  tab.drop_files(css(".page"), [name])
}

pub fn drop_file(tab: BrowserTab, survey: Str) {
  drop_bytes(tab, "well.csv", survey.bytes)
  expect becomes_true(5s, () => tab.value("Survey rows") == survey)
}

// Opens it with the Open button.
pub fn choose_file(tab: BrowserTab, survey: Str, name: Str = "well.csv", kind: Str = "text/csv") {
  tab.add_file(name, kind, survey.bytes)
  tab.type(css(".toolbar input[type=file]"), name)
  expect becomes_true(5s, () => tab.value("Survey rows") == survey)
}

pub fn pick_example(tab: BrowserTab, example: Example) {
  tab.click("Examples")
  tab.click(example.title)
}

// The table's rows, each with its cells joined by " | ".
pub fn table_rows(tab: BrowserTab) -> List<Text> {
  cells = tab.texts(css(".stations tbody td.figure"))
  columns = 7 + tab.count(css(".stations th"), showing: "Elevation")
  cells.chunks(columns).list().map(row => row.join(" | "))
}

pub fn points_of(tab: BrowserTab, selector: Str, attribute: Str = "d") -> List<Point> {
  points_in(tab.attribute(css(selector), attribute) else panic("it has no such attribute"))
}

pub fn is_near(point: Point, x: F64, y: F64) -> Bool {
  point.x.is_near(x, 0.05) and point.y.is_near(y, 0.05)
}

pub const side_view = ".from-side .drawing > svg"

// Presses and lets go at a point of an element, which in a drawing is in its own units.
pub fn tap(tab: BrowserTab, selector: Str, x: F64, y: F64) {
  tab.point_at(css(selector), x, y)
  tab.pointer_down()
  tab.pointer_up()
}

// A level hole that heads east, but for line 3, which says south. The two quarter circles that this
// makes have a radius of 60/π = 19.10 m. So they go 38.20 m east and as far south, in place of 60 m
// east, which moves the rest of the well by 43.98 m.
pub const stray = "0 90 90\n30 90 90\n60 90 180\n90 90 90\n120 90 90"

pub fn add_inflow(tab: BrowserTab, distance: Str, name: Str = "") {
  tab.type(css("#inflow-distance"), distance)
  tab.type("Name", name)
  tab.click("Add")
}

pub fn set_wellhead(tab: BrowserTab) {
  tab.type("Easting (m)", "512345.2")
  tab.type("Northing (m)", "7098765.1")
  tab.type("Elevation (m)", "212.5")
}

// What's in each field of the Location panel.
pub fn location_of(tab: BrowserTab) -> List<Text> {
  Field.all.map(field => tab.value(css("#location-{field.name}")))
}

pub fn downloaded(tab: BrowserTab, item: Str) -> List<Text> {
  tab.click("Download")
  tab.click(item)
  file = tab.downloads().last() else panic("nothing was downloaded")
  file.body.utf8_lossy().replace("\u{feff}", "").lines().map(line => Text(line))
}

// A straight hole at 60° that heads east, and has no rows above 1,000 m.
pub const deep = "1000 60 90\n1100 60 90\n1200 60 90"

// The figures are its distance, true depth, north and east, with a space between each.
pub fn set_tie_in(tab: BrowserTab, figures: Str, unit: Unit = :metres) {
  labels = ["Distance", "True depth", "North", "East"]
  for at, figure in figures.split(' ').list() {
    tab.type("Tie-in {labels[at]} ({unit.symbol})", figure)
  }
}
