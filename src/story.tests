import ./helpers

test "a long list of steps goes on below its heading, and loses none" {
  steps = stride.steps_along(helpers.boards("1L 2L 3L 4L 5L 6L 7L 8L 9L"))
  expect step_lines(:creaky, steps) == [
    "  Proved creaky:  1L-2L  2L-3L  3L-4L  4L-5L  5L-6L  6L-7L  7L-8L",
    "                  8L-9L",
  ]
}

test "a hint lists a total however rare it is, but not one that's impossible" {
  shares = [0, 1, 0, 999, 0].map(part => Share { part, whole: 1000 })
  expect total_lines(shares) == ["  1 creak: under 1%", "  3 creaks: over 99%"]
}

test "the lesson names a better route even if its odds print alike" {
  best = Route { climb: helpers.boards("2L 4L"), odds: Share { part: 201, whole: 1000 } }
  expect lesson(Share { part: 200, whole: 1000 }, best, 0)
    == "By your notes, your climb was silent in 20% of the ways.\nThe best route had 20%: 2L 4L"
}

type Walk = List<Board> where it.size >= 2

// What a player copies from a reply: the rest of the line, from the first board on.
fn copied(reply: Str) -> Str {
  start = reply.bytes.find_where(byte => byte.is_digit()) else panic("no board")
  reply[start..].cut('\n').0
}

fn expect_read_as(pasted: Str, boards: [Board]) {
  expect command.parse("try {pasted}") == :run(boards)
  expect command.parse("plan {pasted}") == :plan(boards)
  expect command.parse("climb {pasted}") == :climb(boards)
}

test "any route or trial that's named can be pasted, with or without its full stop" (walk: Walk) {
  best = Route { climb: walk, odds: Share { part: 1, whole: 2 } }
  better = comparison(Share { part: 0, whole: 2 }, best).replace("50%", "")
  for reply in [best_route(walk), advice(:trial(walk, [best.odds, best.odds])), better] {
    expect_read_as(copied(reply), walk)
    expect_read_as(copied(reply).trim_suffix("."), walk)
  }
}

test "any walk's steps, listed in order, are read as just its boards" (walk: Walk) {
  listed = step_lines(:unknown, stride.steps_along(walk)).join("")
  expect_read_as(copied(listed) + each("", "."), walk)
}
