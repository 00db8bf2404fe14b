import ./helpers

test "a long list of steps goes on below its heading, and loses none" {
  steps = stride.steps_along(helpers.boards("1L 2L 3L 4L 5L 6L 7L 8L 9L"))
  expect step_lines(:creaky, steps) == [
    "  Proved creaky:  1L-2L  2L-3L  3L-4L  4L-5L  5L-6L  6L-7L  7L-8L",
    "                  8L-9L",
  ]
}

test "a hint lists a total however rare it is, but not one that's impossible" {
  shares = [0, 1, 0, 999, 0].map(part => Share { part, whole: 1000 })
  expect total_lines(shares) == ["  1 creak: under 1%", "  3 creaks: over 99%"]
}

test "the lesson names a better route even if its odds print alike" {
  best = Route { climb: helpers.boards("2L 4L"), odds: Share { part: 201, whole: 1000 } }
  expect lesson(Share { part: 200, whole: 1000 }, best, 0)
    == "By your notes, your climb was silent in 20% of the ways.\nThe best route had 20%: 2L 4L"
}
