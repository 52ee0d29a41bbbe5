import test_tabs { BrowserTab, becomes_true, css, open_blank_tab, open_tab }
import ./browsing { elbow, location_of, open_with, set_wellhead, stray, table_rows }

with test_tabs

fn has_no_location(tab: BrowserTab) -> Bool { location_of(tab).all(typed => typed.is_empty()) }

test "a mistake is named beside its fields and by the results, and downloads wait for it" {
  tab = open_with(elbow)
  tab.type("Easting (m)", "512345.2")
  tab.type("Elevation (m)", "1,250")
  expect tab.texts(css(".part-coordinates .mistake")) == ["The northing is missing."]
  expect tab.texts(css(".part-elevation .mistake"))
    == ["“1,250” could be 1250 or 1.250. Write it without the comma."]
  expect tab.texts(css(".findings .unused span")) == [
    "These results don't use the wellhead's easting and northing. Downloads wait until that's fixed.",
    "These results don't use the wellhead's elevation. Downloads wait until that's fixed.",
  ]

  tab.click(css(".unused + .unused button"))
  expect tab.is_focused("Elevation (m)")
  tab.type("Elevation (m)", "100001")
  expect tab.is_visible("The elevation 100001 isn't from −100,000 to 100,000.")
  tab.type("Easting (m)", "")
  expect tab.count(css(".mistake")) == 1 and tab.is_disabled("Download")
  tab.type("Elevation (m)", "1250")
  expect tab.count(css(".mistake, .unused")) == 0 and tab.is_enabled("Download")
}

test "the location outlasts a reload and edits to the rows, even with a mistake in it" {
  set_time_limit(120s)
  tab = open_with(elbow)
  set_wellhead(tab)
  tab.type("Northing (m)", "7O98765")
  typed = location_of(tab)
  tab.type("Survey rows", "")
  tab.paste("Survey rows", stray)
  tab.reload()
  expect location_of(tab) == typed and tab.value("Easting (m)") == "512345.2"
  expect tab.texts(css(".mistake")) == ["The northing “7O98765” isn't a number."]
}

test "New survey, an example and Open each clear the location, and Undo brings it back" {
  set_time_limit(120s)

  // It's worth an Undo even with no rows.
  tab = open_with("")
  set_wellhead(tab)
  typed = location_of(tab)
  match each("New survey", "Examples", "Open") {
    "New survey" => tab.click("New survey")
    "Examples" => {
      tab.click("Examples")
      tab.click("A survey with rows out of order")
    }
    else => {
      tab.add_file("elbow.txt", "text/plain", elbow.bytes)
      tab.drop_files(css(".page"), ["elbow.txt"])
    }
  }

  expect becomes_true(5s, () => has_no_location(tab))
  tab.click("Undo")
  expect location_of(tab) == typed and not has_no_location(tab)
}

test "a well that was saved before there were locations opens with none" {
  saved = `{"text":"0 0 0\n100 0 0\n400 90 90\n500 90 90","unit":"metres","limit":5.00,"inflows":[{"distance":250.000000,"name":"Fault"}]}`
  tab = open_blank_tab()
  tab.store(:local, "well", saved)
  tab.visit("/")
  expect tab.value("Survey rows") == elbow and has_no_location(tab)
  expect table_rows(tab)[3] == "4 | 500.00 | 90.00 | 90.00 | 290.99 | 290.99 | 0.00"
  expect tab.texts(css(".entry b")) == ["Fault at 250.0 m"] and tab.is_enabled("Download")
}
