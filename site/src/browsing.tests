// Helpers for the page's tests.
import test_tabs { BrowserTab, css, open_tab }

// Down 100 m, round a quarter circle of radius 600/π = 190.99 m, and then 100 m due east.
pub const elbow = "0 0 0\n100 0 0\n400 90 90\n500 90 90"

pub fn open_with(survey: Str) -> BrowserTab {
  tab = open_tab("/")
  tab.type("Survey rows", survey)
  tab
}

// The table's rows, each with its cells joined by " | ".
pub fn table_rows(tab: BrowserTab) -> List<Text> {
  cells = tab.texts(css(".stations tbody td.figure"))
  cells.chunks(7).list().map(row => row.join(" | "))
}
