// The three columns of a survey, and the titles that each is known by.
import ./cells { words_in }

pub type Column = distance | tilt | direction

// Each is a position among a row's cells.
pub data Columns { distance: Size = 0, tilt: Size = 1, direction: Size = 2 }

pub fn Columns.come_first(self) -> Bool { @distance < 3 and @tilt < 3 and @direction < 3 }

// Two different titles, as they're written, that are equally good for one column.
pub data Tie { column: Column, first: Text, second: Text }

const directions: [Str] = ["az", "azi", "azm", "azim", "azimuth", "direction", "dir", "bearing"]
const tilts: [Str] = ["inc", "incl", "inclination", "tilt", "drift", "dev", "devi", "deviation"]

// Later in a title, these say that its column isn't the distance, as in "Depth (TVD)".
const not_distances: [Str] = ["tvd", "tvdss", "vertical", "temp", "temperature", "pressure"]

// Any line that names the direction passes this, which is far quicker than reading its titles.
pub fn may_name_direction(content: Str) -> Bool {
  words_in(content).any(word => directions.has(word))
}

// Where the first of the best titles for a column is, and whether another ties with it.
pub fn choose(titles: [Text], column: Column) -> (Size?, Tie?) {
  claim (result.0 is none) == titles.all(title => rank(title, column) == 0)
  claim if result.0 is some(at) {
    best = rank(titles[at], column)
    titles.all(title => rank(title, column) <= best)
      and titles[..at].all(title => rank(title, column) < best)
      and (result.1 is none)
        == titles.all(title => rank(title, column) < best or wording(title) == wording(titles[at]))
  }

  ranks = titles.map(title => rank(title, column))
  best: Rank = if ranks.has(2) { 2 } else { 1 }
  at = ranks.find(best) else return (none, none)
  rival = titles.find_where(
    title => rank(title, column) == best and wording(title) != wording(titles[at])
  )
  (at, rival.map(other => Tie { column, first: titles[at], second: titles[other] }))
}

pub fn names(title: Str, column: Column) -> Bool { rank(title, column) > 0 }

// A higher rank beats a lower, and 0 is for a title that doesn't name the column.
type Rank = Int where 0 <= it <= 2

fn rank(title: Str, column: Column) -> Rank {
  words = words_in(title)
  match column {
    :distance if opens_with(words, ["md", "measured"], unless: not_distances) => 2

    // A survey that has an MD as well means something else by these, such as the vertical depth.
    :distance if opens_with(words, ["distance", "depth", "dept"], unless: not_distances) => 1
    :tilt if opens_with(words, tilts, unless: directions) => 2
    :direction if opens_with(words, directions) => 2
    :direction if words is ["true" | "grid", word, ..] and directions.has(word) => 1
    else => 0
  }
}

const word_breaks = ascii_set(" \t()[].,_")

// What two titles share if they're the same word for word. Unlike `words_in`, it keeps the digits
// and signs that tell "Azi 1" from "Azi 2".
fn wording(title: Str) -> Text {
  title.split_in(word_breaks).filter(word => not word.is_empty()).join(" ").lower_ascii()
}

// Whether a title begins with one of the known words, and has none of the words in `unless`.
fn opens_with(title: [Text], known: [Str], unless: [Str] = []) -> Bool {
  title.first() is some(first) and known.has(first) and not title.any(word => unless.has(word))
}
