import test_tabs { css }
import ./browsing { open_with, table_rows }
import ./pasting { expect_refused_header, expect_usual_stations, tabbed_rows }

with test_tabs

test "True or Grid may come before the direction, and a direction with neither wins" {
  tab = open_with("MD\tTVD\tInclination\tGrid Azimuth\n{tabbed_rows}")
  expect table_rows(tab).last() == "4 | 120.00 | 5.00 | 47.00 | 119.87 | 4.71 | 1.50"
  tab.type("Survey rows", "MD,True Azimuth,Inclination\n0,0,0\n100,45,2\n200,47,5")
  expect_usual_stations(tab)
  tab.type("Survey rows", "MD,Inc,Grid Azimuth,Azimuth\n0,0,0,0\n100,2,43,45\n200,5,45,47")
  expect_usual_stations(tab)
}

const offset_rows = "0,0,0,0\n100,2,45,1.75\n200,5,47,7.85"

test "two titles that tie for a column are refused, until one is retitled" {
  tab = open_with("Depth,Inc,Azi,Distance from wellhead\n{offset_rows}")
  expect_refused_header(tab)
  expect tab.has_text(
    css(".problems li"),
    "“Depth” and “Distance from wellhead” could both be the distance. Change the title of the one you don't want to “Other”.",
  )
  for header in ["Depth,Inc,Azi,Other", "MD,Inc,Azi,Distance from wellhead"] {
    tab.type("Survey rows", "{header}\n{offset_rows}")
    expect_usual_stations(tab)
  }
}

test "titles can tie for the tilt or the direction too" {
  tab = open_with("")
  for header in [
    "MD,Deviation from plan,Inclination,Azimuth",
    "MD,Inc (plan),Azi,Inc",
    "MD,Inc,True Azimuth,Grid Azimuth",
  ] {
    tab.type("Survey rows", "{header}\n{offset_rows}")
    expect_refused_header(tab)
  }
}

test "there's no tie with a better title, the same title, or a word of a later one" {
  set_time_limit(120s)
  tab = open_with(
    "Measured,,,Vertical\nDepth,Inclination,Azimuth,Depth\n0,0,0,0\n100,2,45,99.98\n200,5,47,199.78"
  )
  expect_usual_stations(tab, first: 3)
  for survey in [
    "Distance from plan,MD,Inc,Azi\n0,0,0,0\n0.5,100,2,45\n1.5,200,5,47",
    "MD,Inc,True Azimuth,Grid Azimuth,Azi\n0,0,0,0,0\n100,2,44,43,45\n200,5,46,45,47",
    "MD Inc Azi Closure Azimuth\n0 0 0 0\n100 2 45 45\n200 5 47 46.1",
  ] {
    tab.type("Survey rows", survey)
    expect_usual_stations(tab)
  }
}
