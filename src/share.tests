test "a share is printed to the nearest percent, with halves going up" {
  (part, whole, text) =
    each((1, 3, "33%"), (2, 3, "67%"), (1, 8, "13%"), (1, 200, "1%"), (1989, 2000, "99%"))
  expect Share { part, whole }.percent() == text
}

test "only none of the ways is 0%, and only all of them is 100%" {
  whole = 200 * each(2, 470_184_984_576)
  expect Share { part: 0, whole }.percent() == "0%"
  expect Share { part: each(1, whole / 200 - 1), whole }.percent() == "under 1%"
  expect Share { part: whole - each(1, whole / 200), whole }.percent() == "over 99%"
  expect Share { part: whole, whole }.percent() == "100%"
}
