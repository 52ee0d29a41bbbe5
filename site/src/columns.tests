// Which titles name a column, and which tie for one.
import test_tabs { css }
import ./browsing { open_with, table_rows }
import ./pasting {
  Title, expect_refused_header, expect_usual_stations, faults_in, is_read_right, is_refused_at,
  one_of_each, rows_in, rows_under, tabbed_rows,
}
import ./sheet { Fault }

test "a header says which columns to read" {
  expect rows_in("Well\tTVD\tAzimuth\tMD\tInc\nHG-7\t29\t200\t30\t4") == [(30, 4, 200)]
  expect rows_in("#,MD,Dev,Azi\n1,30,4,200\n#,a note") == [(30, 4, 200)]
}

test "True or Grid may come before the direction, and a direction with neither wins"
    with test_tabs {
  tab = open_with("MD\tTVD\tInclination\tGrid Azimuth\n{tabbed_rows}")
  expect table_rows(tab).last() == "4 | 120.00 | 5.00 | 47.00 | 119.87 | 4.71 | 1.50"
  tab.type("Survey rows", "MD,True Azimuth,Inclination\n0,0,0\n100,45,2\n200,47,5")
  expect_usual_stations(tab)
  tab.type("Survey rows", "MD,Inc,Grid Azimuth,Azimuth\n0,0,0,0\n100,2,43,45\n200,5,45,47")
  expect_usual_stations(tab)
}

test "a title that only begins like one of the three doesn't take its place" {
  expect rows_in("Depth (TVD),Depth (MD),Inc,Azi\n50,100,60,45") == [(100, 60, 45)]
  expect rows_in("Depth,Inc,Azi,Measured temperature\n100,60,45,26") == [(100, 60, 45)]
  expect faults_in("MD,Drift Direction,Drift Angle\n100,45,3")
    == [(1, :unclear_header(:unnamed(:direction)))]
}

const look_alikes = [
  "Depth (TVD)", "Depth TVDSS", "Depth true vertical", "Distance from vertical", "Measured Temp",
  "Measured pressure", "Drift Direction", "Tilt azimuth",
]

test "a column whose title says that it holds something else is never read" (
  drawn: List<Title>,
  pick: u8,
) {
  set_time_limit(120s)
  var titles = one_of_each(drawn)
  distance = each("MD", "Depth", "Depth (MD)", "Measured Depth")
  var texts = titles.map(title => if title.holds == :distance { distance } else { title.text })
  at = Int(pick) % (titles.size + 1)
  titles.insert(at, :tvd)
  texts.insert(at, look_alikes[each(0..look_alikes.size)])
  expect is_read_right(sheet.read("{texts.join(",")}\n{rows_under(titles, ",")}"))
}

// Ties.

const offset_rows = "0,0,0,0\n100,2,45,1.75\n200,5,47,7.85"

test "two titles that tie for a column are refused, until one is retitled" with test_tabs {
  tab = open_with("Depth,Inc,Azi,Distance from wellhead\n{offset_rows}")
  expect_refused_header(tab)
  expect tab.has_text(
    css(".problems li"),
    "“Depth” and “Distance from wellhead” could both be the distance. Change the title of the one you don't want to “Other”.",
  )
  for header in ["Depth,Inc,Azi,Other", "MD,Inc,Azi,Distance from wellhead"] {
    tab.type("Survey rows", "{header}\n{offset_rows}")
    expect_usual_stations(tab)
  }
}

test "titles can tie for the tilt or the direction too" with test_tabs {
  tab = open_with("")
  for header in [
    "MD,Deviation from plan,Inclination,Azimuth",
    "MD,Inc (plan),Azi,Inc",
    "MD,Inc,True Azimuth,Grid Azimuth",
  ] {
    tab.type("Survey rows", "{header}\n{offset_rows}")
    expect_refused_header(tab)
  }
}

test "there's no tie with a better title, the same title, or a word of a later one" with test_tabs {
  set_time_limit(120s)
  tab = open_with(
    "Measured,,,Vertical\nDepth,Inclination,Azimuth,Depth\n0,0,0,0\n100,2,45,99.98\n200,5,47,199.78"
  )
  expect_usual_stations(tab, first: 3)
  for survey in [
    "Distance from plan,MD,Inc,Azi\n0,0,0,0\n0.5,100,2,45\n1.5,200,5,47",
    "MD,Inc,True Azimuth,Grid Azimuth,Azi\n0,0,0,0,0\n100,2,44,43,45\n200,5,46,45,47",
    "MD Inc Azi Closure Azimuth\n0 0 0 0\n100 2 45 45\n200 5 47 46.1",
  ] {
    tab.type("Survey rows", survey)
    expect_usual_stations(tab)
  }
}

fn tie(column: Column, first: Str, second: Str) -> Fault {
  :unclear_header(:tied(Tie { column, first, second }))
}

test "titles are the same whatever their case and brackets, but not if a digit or a unit differs" {
  for header in ["Depth,Inc,Azi,DEPTH", "Depth (m),Inc,Azi,Depth[m]"] {
    expect rows_in("{header}\n30,4,200,29") == [(30, 4, 200)]
  }

  expect faults_in("MD,Inc,Azi1,Azi2\n30,4,200,29") == [(1, tie(:direction, "Azi1", "Azi2"))]
  expect faults_in("MD (m) Inc Azi MD (ft)\n30 4 200 98")
    == [(1, tie(:distance, "MD (m)", "MD (ft)"))]
}

test "later words of a spaced header only tie if each has a cell" {
  expect rows_in("Depth Inc Azi Distance from wellhead\n30 4 200 1") == [(30, 4, 200)]
  expect faults_in("MD Inc Azi Closure Azimuth\n30 4 200 1 199")
    == [(1, tie(:direction, "Azi", "Azimuth"))]
}

test "a line that names only two columns has no ties" {
  expect rows_in("Depth,Inc,Heading,Distance\n30,4,200,1") == [(30, 4, 200)]
}

test "no other header line is blamed for a tie" {
  for other in ["Depth from rig floor, azimuth from grid north", "MD,,Inc,Azi"] {
    expect faults_in("{other}\nMD,Dev,Inc,Azi\n30,1,4,200") == [(2, tie(:tilt, "Dev", "Inc"))]
    expect faults_in("MD,Dev,Inc,Azi\n{other}\n30,1,4,200") == [(1, tie(:tilt, "Dev", "Inc"))]
  }
}

// Titles that compete for a column. A strong one beats one that isn't.
table Rival  | text: Str            | column: Column | is_strong: Bool {
  md         | "MD"                 | :distance      | true
  measured   | "Measured Depth"     | :distance      | true
  distance   | "Distance from plan" | :distance      | false
  depth      | "Depth"              | :distance      | false
  dept       | "Dept"               | :distance      | false
  inc        | "Inc"                | :tilt          | true
  planned    | "Inc (plan)"         | :tilt          | true
  deviation  | "Deviation"          | :tilt          | true
  azi        | "Azi"                | :direction     | true
  second_azi | "Azi2"               | :direction     | true
  true_north | "True Azimuth"       | :direction     | false
  grid       | "Grid Azimuth"       | :direction     | false
}

test "a column is only read if its title beats every different one for it" (drawn: List<Rival>) {
  var titles: List<Rival> = drawn[..min(drawn.size, 5)]
  for usual in [Rival.depth, :inc, :grid] {
    if titles.all(title => title.column != usual.column) { titles.push(usual) }
  }

  // Each cell is its own position, so a reading shows where it was taken from.
  separator = each(",", "\t", "  ")
  row = List.filled_by(titles.size, at => "{at}").join(separator)
  pasted = sheet.read("{titles.map(title => title.text).join(separator)}\n{row}")
  unbeaten = titles.filter(
    title => title.is_strong
      or not titles.any(other => other.column == title.column and other.is_strong)
  )
  if unbeaten.any(one => unbeaten.any(other => other.column == one.column and other != one)) {
    expect is_refused_at(pasted, 1)
    return
  }

  expect pasted.problems.is_empty()
  reading = pasted.survey.readings[0]
  taken = [F64(reading.distance), F64(reading.tilt), F64(reading.azimuth)]
  expect unbeaten.all(title => taken[Int(title.column)].to_int() == titles.find(title))
}
