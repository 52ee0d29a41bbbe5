test "a tie-in has to be at the first row, and not at the wellhead" {
  expect TieIn(0, 0, 0, 0, 0) fails Refusal.at_wellhead
  expect TieIn(990, 900, 100, 200, 1000) fails Refusal.not_first_row(_)
  expect TieIn(-1000, 900, 100, 200, 1000) fails Refusal.not_first_row(_)
  expect TieIn(1000, 900, 100, 200, none) fails Refusal.not_first_row(none)
}

test "a tie-in is no further down or up than its distance" {
  sign = each(1, -1)
  expect TieIn(1000, Length(1000) * sign, 3, 4, 1000).position().offset() == 5.0
  expect TieIn(1000, Length(1000) * sign + Length.units(sign), 0, 0, 1000) fails Refusal.too_deep
}

test "its straight line from the wellhead may be just 1 longer than its distance" {
  // 0.2, 0.3 and 0.6 make a line of 0.7, and so do any of their multiples.
  times = each(11..60)
  tenth = Length.units(100_000) * times
  distance = Distance(tenth * 7 - 1)
  expect TieIn(distance, tenth * 2, tenth * -3, tenth * 6, distance).distance == distance
  expect TieIn(
    distance,
    tenth * 2,
    tenth * -3 - 0.000001,
    tenth * 6,
    distance,
  ) fails Refusal.too_far
}

test "the largest numbers are refused like any others" {
  huge = Length.units(each(Int.max_value(), Int.min_value()))
  expect TieIn(1000, 0, huge, huge, 1000) fails Refusal.too_far
  expect TieIn(1000, huge, 0, 0, 1000) fails Refusal.too_deep
}
