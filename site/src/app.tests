import test_tabs { css, open_tab }
import ./browsing { add_inflow, downloaded, elbow, open_with, table_rows }

with test_tabs

test "the table gives each pasted row's depth, offset and bend" {
  expect table_rows(open_with(elbow)) == [
    "1 | 0.00 | 0.00 | 0.00 | 0.00 | 0.00 | 0.00",
    "2 | 100.00 | 0.00 | 0.00 | 100.00 | 0.00 | 0.00",
    "3 | 400.00 | 90.00 | 90.00 | 290.99 | 190.99 | 9.00",
    "4 | 500.00 | 90.00 | 90.00 | 290.99 | 290.99 | 0.00",
  ]
}

test "the page opens with a well, and says what to do when there's none" {
  tab = open_tab("/")
  expect not tab.is_visible("No path yet") and tab.count(css(".problems")) == 0
  tab.type("Survey rows", "")
  expect tab.is_visible("No path yet")
}

test "the page fits a phone, a tablet and a laptop" {
  tab = open_tab("/")
  for width in [360, 900, 1280] {
    tab.resize(width, 800)
    expect not tab.overflows_horizontally(css("html"))
  }
}

test "a gyro survey with a row for each of 5,000 metres is read to its end" {
  set_time_limit(120s)

  // The tilt grows steadily to 50°, which is a circle of radius 5,729.58 m, but for one slip.
  rows = List.filled_by(5001, i => "{i}\t{if i == 100 { 2.0 } else { F64(i) / 100.0 }}\t90")
  tab = open_with("")
  tab.paste("Survey rows", rows.join("\n"))
  expect tab.texts(css(".flag")) == ["Line 101"]
  add_inflow(tab, "5000")
  expect tab.texts(css(".facts .amount")) == ["4,389.1 m", "2,046.7 m", "50.0°"]
  lines = downloaded(tab, "Stations in feet")
  expect lines.size == 5002 and lines[5001].starts_with("16404.20,50,90,14399.97,")
}

test "pressing and typing at random never breaks the page" {
  set_time_limit(120s)
  open_tab("/").run_random_steps(60)
}

test "README.md's example runs as it's shown" {
  set_time_limit(120s)
  tab = open_with("MD (m),Inc,Azi\n0,0,0\n300,10,45\n330,11,45\n360,21,45\n390,13,45\n420,14,45")
  expect table_rows(tab).last() == "7 | 420.00 | 14.00 | 45.00 | 414.61 | 55.61 | 1.00"
  expect tab.texts(css(".findings h2")) == ["1 suspect reading"]
  expect tab.texts(css(".flag")) == ["Line 5"]
  expect tab.texts(css(".opinion p"))[1..] == [
    "Its neighbours suggest a tilt of 12.0° and a direction of 45.0°.",
    "It stays in the calculation. Without it, the path would end 4.7 m away, as the dotted line shows.",
  ]

  add_inflow(tab, "400")
  expect tab.texts(css(".entry small")) == ["True depth 395.2 m, 36.0 m north and 36.0 m east"]
}
