import ./helpers { last_station }

fn plain(sentence: Str) -> Text { sentence.replace("\u{a0}", " ") }

test "a well that climbs out of the ground says so" {
  station = last_station([(0, 120, 200), (100, 120, 200)])
  expect plain(depth(station, :feet))
    == "100.0 ft of hole ends 50.0 ft above the wellhead. The last 100.0 ft of it climbed 50.0 ft."
  expect plain(offset(station.position, :feet))
    == "It's 81.4 ft south and 29.6 ft west of the wellhead, on a bearing of 200° (SSW)."
  expect plain(bend(station.arc, :feet)) == "The hole runs straight for the 100.0 ft from line 1."
}

test "a turn is to the left or the right, the short way round" {
  expect bend(last_station([(0, 90, 1), (30, 90, 359)]).arc, :metres)
    .ends_with("turns 2° to the left, across north.")
  expect bend(last_station([(0, 40, 10), (30, 38.5, 14)]).arc, :metres)
    .ends_with("eases by 1.5°, and it turns 4° to the right.")
  expect bend(last_station([(0, 40, 0), (30, 41, 360)]).arc, :metres)
    .ends_with("grows by 1°, and its direction holds.")
}

test "what the path had to assume is said" {
  expect bend(last_station([(300, 10, 0)]).arc, :metres)
    .contains("from the wellhead (taken as vertical)")
  expect bend(last_station([(0, 90, 0), (30, 90, 180)]).arc, :metres)
    .ends_with("which side it swings to is a guess.")
}
