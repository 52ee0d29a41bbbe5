// Surveys are written out from columns whose meaning is known, and have to read back as that.
import ./pasting { Title, is_read_right, is_refused_at, one_of_each, rows_under }
import ./sheet

const look_alikes = [
  "Depth (TVD)", "Depth TVDSS", "Depth true vertical", "Distance from vertical", "Measured Temp",
  "Measured pressure", "Drift Direction", "Tilt azimuth",
]

test "a column whose title says that it holds something else is never read" (
  drawn: List<Title>,
  pick: u8,
) {
  set_time_limit(120s)
  var titles = one_of_each(drawn)
  distance = each("MD", "Depth", "Depth (MD)", "Measured Depth")
  var texts = titles.map(title => if title.holds == :distance { distance } else { title.text })
  at = Int(pick) % (titles.size + 1)
  titles.insert(at, :tvd)
  texts.insert(at, look_alikes[each(0..look_alikes.size)])
  expect is_read_right(sheet.read("{texts.join(",")}\n{rows_under(titles, ",")}"))
}

// Titles that compete for a column. A strong one beats one that isn't.
table Rival  | text: Str            | column: Column | is_strong: Bool {
  md         | "MD"                 | :distance      | true
  measured   | "Measured Depth"     | :distance      | true
  distance   | "Distance from plan" | :distance      | false
  depth      | "Depth"              | :distance      | false
  dept       | "Dept"               | :distance      | false
  inc        | "Inc"                | :tilt          | true
  planned    | "Inc (plan)"         | :tilt          | true
  deviation  | "Deviation"          | :tilt          | true
  azi        | "Azi"                | :direction     | true
  second_azi | "Azi2"               | :direction     | true
  true_north | "True Azimuth"       | :direction     | false
  grid       | "Grid Azimuth"       | :direction     | false
}

test "a column is only read if its title beats every different one for it" (drawn: List<Rival>) {
  var titles: List<Rival> = drawn[..min(drawn.size, 5)]
  for usual in [Rival.depth, :inc, :grid] {
    if titles.all(title => title.column != usual.column) { titles.push(usual) }
  }

  // Each cell is its own position, so a reading shows where it was taken from.
  separator = each(",", "\t", "  ")
  row = List.filled_by(titles.size, at => "{at}").join(separator)
  pasted = sheet.read("{titles.map(title => title.text).join(separator)}\n{row}")
  unbeaten = titles.filter(
    title => title.is_strong
      or not titles.any(other => other.column == title.column and other.is_strong)
  )
  if unbeaten.any(one => unbeaten.any(other => other.column == one.column and other != one)) {
    expect is_refused_at(pasted, 1)
    return
  }

  expect pasted.problems.is_empty()
  reading = pasted.survey.readings[0]
  taken = [F64(reading.distance), F64(reading.tilt), F64(reading.azimuth)]
  expect unbeaten.all(title => taken[Int(title.column)].to_int() == titles.find(title))
}
