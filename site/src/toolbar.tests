// New survey, the examples, and opening a file.
import test_tabs { css, open_tab, becomes_true }
import ./browsing {
  add_inflow, choose_file, deep, drop_bytes, drop_file, elbow, open_with, pick_example, stray,
  table_rows,
}

with test_tabs

test "a new survey is empty, and replacing an untouched example needs no Undo" {
  tab = open_tab("/")
  expect tab.count(css(".entry")) == 2
  tab.click("New survey")
  expect tab.value("Survey rows") == "" and tab.is_focused("Survey rows")
  expect tab.count(css(".entry")) == 0 and not tab.is_visible("Undo")
}

test "each example shows what its title says, in a view that starts over" {
  tab = open_tab("/")
  tab.type("Turn the side view", "270")
  pick_example(tab, :horizontal)
  expect tab.texts(css(".flag.suspect")) == ["Line 74"]
    and tab.texts(css(".flag.sharp")) == ["Line 45"]
  expect tab.is_disabled("Widest")
  pick_example(tab, :muddled)
  expect tab.texts(css(".problems button")) == ["Line 14", "Line 17"]
}

test "pasting over an example drops its invented inflows, and keeps the person's own" {
  tab = open_tab("/")
  add_inflow(tab, "200", "Mine")
  tab.type("Survey rows", "")
  tab.paste("Survey rows", elbow)
  expect tab.texts(css(".entry b")) == ["Mine at 200.0 m"] and tab.value("Survey rows") == elbow
}

test "a file can be chosen with the Open button" {
  tab = open_tab("/")
  choose_file(tab, elbow, "elbow.txt", "text/plain")
  expect tab.value("Survey rows") == elbow
}

test "a dropped file is opened in its header's unit, and one that isn't text is refused" {
  tab = open_tab("/")
  drop_bytes(tab, "well.csv", concat(["MD (ft),Inc (", [0xb0], "),Azi\r\n0,0,0\r\n300,90,90"]))
  expect becomes_true(5s, () => tab.is_visible("30.00° per 100 ft"))
  expect tab.count(css(".entry")) == 0

  drop_bytes(tab, "well.xlsx", [80, 75, 3, 4, 0, 0], "application/zip")
  expect becomes_true(5s, () => tab.has_text(css(".toasts"), "well.xlsx couldn't be opened"))
  expect tab.is_visible("30.00° per 100 ft")
}

test "a file in an old encoding may have degree signs on its numbers" {
  tab = open_tab("/")
  drop_bytes(tab, "well.csv", concat(["30,1.5", [0xb0], ",45", [0xb0]]))
  expect becomes_true(5s, () => tab.value("Survey rows") == "30,1.5°,45°")
  expect tab.texts(css(".dials b")) == ["1.5°", "45° NE"]
}

test "a file's lines may end with a carriage return alone" {
  set_time_limit(120s)
  tab = open_with("")
  drop_bytes(tab, "well.csv", "MD,Inc,Azi\r0,0,0\r300,10,45".bytes)
  expect becomes_true(5s, () => table_rows(tab).size == 2)
  expect table_rows(tab)[1] == "3 | 300.00 | 10.00 | 45.00 | 298.48 | 26.11 | 1.00"
}

test "a file of 1,000,000 bytes opens, and one with a byte more leaves the well as it was" {
  set_time_limit(120s)
  tab = open_with("")
  largest = "0,0,0\n300,10,45\n# ".pad_end(1_000_000, 'x')
  drop_file(tab, largest)
  expect table_rows(tab).last() == "2 | 300.00 | 10.00 | 45.00 | 298.48 | 26.11 | 1.00"

  drop_bytes(tab, "larger.csv", "{largest.replace("300", "600")}x".bytes)
  expect becomes_true(5s, () => tab.has_text(css(".toasts"), "larger.csv couldn't be opened"))
  expect table_rows(tab).last() == "2 | 300.00 | 10.00 | 45.00 | 298.48 | 26.11 | 1.00"
}

test "a field keeps the focus when a file is dropped" {
  tab = open_with(elbow)
  for (field, survey) in [("Survey rows", stray), ("Easting (m)", deep)] {
    tab.focus(field)
    drop_file(tab, survey)
    expect tab.is_focused(field)
  }
}
