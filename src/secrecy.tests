import random
import ./helpers
import ./staircase { Staircase }

test "two staircases that give the same totals get the same replies until the climb" {
  house = each(House.all)
  seed = u64(each(0..5))
  var one = Game(house, :dealt(seed)), other = Game(house, :dealt(seed + 1)), rng = random.new(seed)
  stairs = Staircase.build(house.frame, house.treads, seed)
  other_stairs = Staircase.build(house.frame, house.treads, seed + 1)
  way_up = stairs.way_up.map(board => "{board}").join(" ")

  // The last round is one more than the house allows.
  for _ in 0..=house.trials {
    var run = helpers.random_run(house.treads, edit rng)
    while one.trials_left() > 0 and stairs.count_creaks(run) != other_stairs.count_creaks(run) {
      run = helpers.random_run(house.treads, edit rng)
    }

    names = run.map(board => "{board}").join(" ")
    accepted: List<Text> = [
      "try {names}",
      "notes",
      "plan {way_up}",
      "route",
      "hint",
      "help",
      "",
      "quit",
    ]
    refused: List<Text> = ["try {names} 99L", "plan {names} 1L", "climb {way_up} 1L", "peek"]
    for line in accepted + refused {
      expect session.respond(edit one, line) == session.respond(edit other, line)
    }
  }

  expect one.trials_left() == 0 and other.trials_left() == 0
  climb = "climb {way_up}"
  expect session.respond(edit one, climb) != session.respond(edit other, climb)
}
