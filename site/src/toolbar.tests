import test_tabs { BrowserTab, css, open_tab }
import ./browsing { add_inflow, elbow, open_with, stray }

with test_tabs

fn pick(tab: BrowserTab, example: Example) {
  tab.click("Examples")
  tab.click(example.title)
}

test "the survey, its unit, its limit and its inflows outlast a reload" {
  tab = open_with(elbow)
  tab.click("Feet")
  tab.type("Limit for a sharp bend", "7.5")
  add_inflow(tab, "200", "Fault zone")
  tab.reload()
  expect tab.value("Survey rows") == elbow and tab.is_visible("7.50° per 100 ft")
  expect tab.texts(css(".entry b")) == ["Fault zone at 200.0 ft"]
}

test "two tabs keep their own wells, and the one that was changed last is saved" {
  first = open_with(elbow)
  second = open_tab("/")
  second.type("Survey rows", stray)
  expect first.value("Survey rows") == elbow
  first.click("Feet")
  second.reload()
  expect second.value("Survey rows") == elbow
}

test "a new survey is empty, and replacing an untouched example needs no Undo" {
  tab = open_tab("/")
  expect tab.count(css(".entry")) == 2
  tab.click("New survey")
  expect tab.value("Survey rows") == "" and tab.is_focused("Survey rows")
  expect tab.count(css(".entry")) == 0 and not tab.is_visible("Undo")
}

test "Undo brings back a survey and its inflows, even after two examples" {
  tab = open_with(elbow)
  add_inflow(tab, "200")
  pick(tab, :horizontal)
  pick(tab, :muddled)
  tab.click("Undo")
  expect tab.value("Survey rows") == elbow and tab.texts(css(".entry b")) == ["Inflow at 200.0 m"]
}

test "an Undo that would lose a newly pasted survey can itself be undone" {
  tab = open_with(elbow)
  tab.click("New survey")
  tab.type("Survey rows", stray)
  tab.click("Undo")
  expect tab.value("Survey rows") == elbow
  tab.click("Undo")
  expect tab.value("Survey rows") == stray
}

test "each example shows what its title says, in a view that starts over" {
  tab = open_tab("/")
  tab.type("Turn the side view", "270")
  pick(tab, :horizontal)
  expect tab.texts(css(".flag.suspect")) == ["Line 74"]
    and tab.texts(css(".flag.sharp")) == ["Line 45"]
  expect tab.is_disabled("Widest")
  pick(tab, :muddled)
  expect tab.texts(css(".problems button")) == ["Line 14", "Line 17"]
}
