// Line breaks in quoted titles, and stray quotes.
import test_tabs { css }
import ./browsing { drop_file, open_with, table_rows }
import ./pasting {
  Title, expect_unswapped, is_read_right, one_of_each, rows_in, rows_under, swapped_rows,
}
import ./sheet

test "a line break in a quoted title is a space, and the lines keep their numbers" with test_tabs {
  set_time_limit(120s)
  header = "\"MD\n(m)\",\"Azimuth\n(deg)\",\"Inclination\n(deg)\""
  survey = "{header}\n{swapped_rows.replace(" ", ",")}"
  tab = open_with(survey)
  expect_unswapped(tab, 7)
  expect tab.texts(css(".how-read"))
    == ["Lines 1 to 4 are a header. Distance, tilt and direction are from columns 1, 3 and 2."]
  drop_file(tab, survey.replace(",", "\t"))
  expect_unswapped(tab, 7)
  drop_file(tab, "{survey.replace("(m)", "(ft)")}\n1500,45,20")
  expect tab.texts(css(".segmented [aria-pressed=true]")) == ["Feet"]
  expect tab.texts(css(".problems li"))
    == ["Line 8 The distance 1500 isn't more than the 2000 on line 7."]

  drop_file(tab, "0,0,0\n300,10,45,9\" casing\n600,30,45,7\" liner\n900,20,45")
  expect table_rows(tab).size == 4 and table_rows(tab)[3].contains(" | 850.51 | ")
}

test "a quoted title may have several line breaks, quotes of its own, or a # to begin a line" {
  for header in [
    "\"Run\n#\",\"Measured\n\nDepth\n(m)\",Azi,Inc",
    "\"9\"\"\ncasing\",MD,\"Azi \"\"grid\"\"\n(deg)\",Inc",
    "#,\"MD\n(m)\",\"Azi\n(deg)\",\"Inc\n(deg)",
    "# \"Drift Direction\n(deg)\",\"MD\n(m)\",\"Azi\n(deg)\",Inc",
    "\"Vertical\nDepth\",Depth,Azi,Inc",
  ] {
    expect rows_in("{header}\n1,30,200,4") == [(30, 4, 200)]
  }
}

test "a header reads the same with line breaks in its quoted titles" (
  drawn: List<Title>,
  breaks: u8,
) {
  set_time_limit(120s)
  (titles, separator, ending) =
    (one_of_each(drawn), each(",", "\t", "; ", "  "), each("\n", "\r\n"))
  quoted = List.filled_by(titles.size, at => {
    title = titles[at].text
    if (breaks >> (at % 8)) & 1 == 0 {
      Text(title)
    } else {
      "\"{title.replace(" ", ending)}{ending}(x)\""
    }
  })

  header = "Well 7{ending}{quoted.join(separator)}"
  pasted = sheet.read("{header}{ending}{rows_under(titles, separator)}")
  last = header.lines().size
  expect is_read_right(pasted) and pasted.headers == List.filled_by(last, at => at + 1)
  expect pasted.survey.readings.map(reading => reading.line) == [last + 1, last + 2]
}

test "a stray quote above the rows takes no header and no row with it" {
  for text in [
    "\"Well 7\nMD,Azi,Inc\n30,200,4,9\"",
    "\"Well 7\nMD,Azi,Inc\nCasing 9\"\n30,200,4",
    "\"Well 7\nMD,Azi,Inc,Casing 9\"\n30,200,4",
    "\"MD,Azi,Inc\nCasing 9\"\n30,200,4",
    "Casing 9 \"\n\"MD\",\"Azi\",\"Inc\"\n30,200,4",
    "MD,Azi,Inc,\"Note\n30,200,4,shoe\"",
  ] {
    expect rows_in(text) == [(30, 4, 200)]
  }
}
