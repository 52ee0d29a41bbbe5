// Keeping the well in the browser, through reloads and across tabs.
import test_tabs { css, open_tab }
import ./browsing { add_inflow, elbow, open_with, stray }

with test_tabs

test "the survey, its unit, its limit and its inflows outlast a reload" {
  set_time_limit(120s)
  tab = open_with(elbow)
  tab.click("Feet")
  tab.type("Limit for a sharp bend", "7.5")
  add_inflow(tab, "200", "Fault zone")
  tab.reload()
  expect tab.value("Survey rows") == elbow and tab.is_visible("7.50° per 100 ft")
  expect tab.texts(css(".entry b")) == ["Fault zone at 200.0 ft"]
}

test "two tabs keep their own wells, and the one that was changed last is saved" {
  set_time_limit(120s)
  first = open_with(elbow)
  second = open_tab("/")
  second.type("Survey rows", stray)
  expect first.value("Survey rows") == elbow
  first.click("Feet")
  expect open_tab("/").value("Survey rows") == elbow
}

test "a tab's well outlasts a reload after another tab has started a new survey" {
  set_time_limit(120s)
  first = open_with(elbow)
  second = open_tab("/")
  second.click("New survey")
  second.close()
  first.reload()
  expect first.value("Survey rows") == elbow
}

type TabStep = edit_first | edit_second | reload_first | reload_second

test "a tab only ever shows its own well, and a new one gets the last that was changed" {
  set_time_limit(120s)
  tabs = [open_with("Well 0"), open_tab("/")]
  var wells: List<Text> = ["Well 0", "Well 0"], latest = "Well 0"

  // Each kind of step comes straight after each kind.
  steps = TabStep.all.flat_map(step => TabStep.all.flat_map(next => [step, next]))
  for count, step in steps + [TabStep.edit_first, :reload_second] {
    at = if step is :edit_first | :reload_first { 0 } else { 1 }
    if step is :edit_first | :edit_second {
      latest = "Well {count + 1}"
      wells[at] = latest
      tabs[at].type("Survey rows", latest)
    } else {
      tabs[at].reload()
    }

    expect tabs.map(tab => tab.value("Survey rows")) == wells
  }

  expect open_tab("/").value("Survey rows") == latest
}

test "a well that can't be saved stays open, and the page says so" {
  tab = open_with(elbow)
  tab.set_storage_full(true)
  tab.type("Survey rows", stray)
  expect tab.value("Survey rows") == stray and tab.has_text(css("body"), "saved")
}
