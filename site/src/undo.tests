// The Undo button, and the browser's undo keys.
import test_tabs { BrowserTab, css }
import ./browsing {
  add_inflow, choose_file, drop_file, elbow, location_of, open_with, pick_example, stray,
  table_rows,
}

with test_tabs

test "Undo brings back a survey and its inflows, even after two examples" {
  tab = open_with(elbow)
  add_inflow(tab, "200")
  pick_example(tab, :horizontal)
  pick_example(tab, :muddled)
  tab.click("Undo")
  expect tab.value("Survey rows") == elbow and tab.texts(css(".entry b")) == ["Inflow at 200.0 m"]
}

test "an Undo that would lose a newly pasted survey can itself be undone" {
  tab = open_with(elbow)
  tab.click("New survey")
  tab.type("Survey rows", stray)
  tab.click("Undo")
  expect tab.value("Survey rows") == elbow
  tab.click("Undo")
  expect tab.value("Survey rows") == stray
}

const first_well = "0,0,0\n500,10,45\n1000,20,45\n"
const second_well = "MD,Inc,Azi\n0,0,0\n300,5,100\n600,15,100\n900,25,100\n"

// The browser can undo the deleting of this well's last row.
fn open_with_row_deleted() -> BrowserTab {
  tab = open_with("{first_well}1500,30,45")
  tab.press("shift+home")
  tab.press("backspace")
  expect tab.value("Survey rows") == first_well
  tab
}

const undo_and_redo = ["ctrl+z", "ctrl+z", "ctrl+z", "ctrl+shift+z", "ctrl+shift+z", "ctrl+shift+z"]

test "the undo keys reach back only to when a file was opened, and the button to the last well" {
  set_time_limit(120s)
  tab = open_with_row_deleted()
  choose_file(tab, second_well)
  for focused in ["Metres", "Survey rows"] {
    tab.focus(focused)
    for key in undo_and_redo {
      tab.press(key)
      expect tab.value("Survey rows") == second_well and table_rows(tab)[3].contains(" | 876.24 | ")
    }
  }

  tab.press("7")
  expect tab.value("Survey rows").size == second_well.size + 1
  tab.press("ctrl+z")
  expect tab.value("Survey rows") == second_well
  tab.click("Undo")
  expect tab.value("Survey rows") == first_well
}

type Replacement = open | drop | example | new_survey | undo_button

// What's in each of the fields that can be typed in.
fn typed_in(tab: BrowserTab) -> List<Text> {
  [tab.value("Survey rows"), tab.value(css("#inflow-distance")), tab.value("Name")]
    + location_of(tab)
}

test "however a well is replaced, the undo keys bring nothing of it into any field" {
  set_time_limit(120s)
  tab = open_with(elbow)
  replacement = Replacement.all[each(0..Replacement.all.size)]
  if replacement == :undo_button { drop_file(tab, stray) }

  // Each field's last edit is a deletion, and the very last is undone, so that it can be redone.
  fields = [css("#inflow-distance"), "Name", "Tie-in East (m)", "Correction (°)", "Survey rows"]
  for field in fields {
    tab.type(field, "12")
    tab.press("left")
    tab.press("backspace")
  }

  tab.press("5")
  tab.press("ctrl+z")
  match replacement {
    :open => choose_file(tab, second_well)
    :drop => drop_file(tab, second_well)
    :example => pick_example(tab, :muddled)
    :new_survey => tab.click("New survey")
    :undo_button => tab.click("Undo")
  }

  replaced = typed_in(tab)
  for key in ["ctrl+shift+z"] + List.filled(12, "ctrl+z") + List.filled(12, "ctrl+shift+z") {
    tab.press(key)
    expect typed_in(tab) == replaced
  }
}
