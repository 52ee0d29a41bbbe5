// Works out from a survey's header which column holds what.
import ./unit { Unit }

pub type Field = distance | tilt | direction

// Each is a position among a row's cells. `unit` is the one that the header gives for distance.
pub data Columns { distance: Size = 0, tilt: Size = 1, direction: Size = 2, unit: Unit? = none }

// It's none unless the header names all three columns.
pub fn from_header(cells: [Text]) -> Columns? {
  titles = titles_in(cells)

  // A plain "Depth" is only taken for the distance if there's no better name, since a survey that
  // has both means the vertical depth by it.
  distance = try (find(titles, ["md", "measured", "distance"]) else find(titles, ["depth", "dept"]))
  tilt =
    try find(titles, ["inc", "incl", "inclination", "tilt", "drift", "dev", "devi", "deviation"])
  direction =
    try find(titles, ["az", "azi", "azm", "azim", "azimuth", "direction", "dir", "bearing"])
  Columns { distance, tilt, direction, unit: unit_in(titles[distance]) }
}

// Each column's title, as its words in lower case. A header that was split at its spaces has cells
// such as "(m)" that belong to the title before them.
fn titles_in(cells: [Text]) -> List<List<Text>> {
  var titles = List<List<Text>>()
  for cell in cells {
    words = words_in(cell)
    if not titles.is_empty() and continues(titles[titles.size - 1], cell) {
      titles[titles.size - 1].append(words)
    } else {
      titles.push(words)
    }
  }

  titles
}

fn continues(title: [Text], cell: Str) -> Bool {
  cell.starts_with("(")
    or cell.starts_with("[")
    or (title == ["measured"] and words_in(cell) == ["depth"])
}

fn words_in(cell: Str) -> List<Text> {
  var letters = ""
  for c in cell.lower_ascii().chars {
    letters.push_char(if c is 'a'..='z' { c } else { ' ' })
  }

  letters.words().list().map(word => Text(word))
}

fn find(titles: [List<Text>], names: [Str]) -> Size? {
  titles.find_where(title => title.first() is some(word) and names.any(name => name == word))
}

fn unit_in(title: [Text]) -> Unit? {
  if title.any(word => word is "ft" | "feet" | "usft") { return :feet }
  if title.any(word => word is "m" | "metres" | "meters") { :metres } else { none }
}

expect from_header(["Well", "Azimuth", "Inc (deg)", "Depth", "MD_ft"])
  == Columns { distance: 4, tilt: 2, direction: 1, unit: :feet }

expect from_header(["Measured", "Depth", "(m)", "Incl.", "[deg]", "Azim"])
  == Columns { unit: :metres }

expect from_header(["Depth", "Tilt", "Direction"]) == Columns {}
expect from_header(["MD", "Inc", "Temperature"]) is none
