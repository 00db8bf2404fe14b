import random
import ./helpers

fn Game.model_creaks(self, boards: [Board]) -> Int {
  loaded = boards.map(board => @stairs.layout[board.tread - 1].under(board.side))
  var creaks = 0
  for i in 1..loaded.size {
    if loaded[i - 1] == loaded[i] { creaks += 1 }
  }

  creaks
}

test "an afternoon gives exact counts and true marks, and then ends" {
  house = each(House.all)
  seed = each(0..10)
  var game = Game(house, :dealt(u64(seed))), rng = random.new(seed)
  for _ in 0..house.trials {
    run = helpers.random_run(house.treads, edit rng)
    expect game.try_run(run) == game.model_creaks(run)
    for step in helpers.all_steps(house.treads) {
      expect game.notebook.mark(step) != if game.stairs.creaks(step) { :safe } else { :creaky }
    }
  }

  expect game.try_run(helpers.boards("1L 2L")) fails OutOfTrials {}
}

test "a run that's refused costs no trial" {
  var game = Game(:cottage, :dealt(1))
  expect game.try_run(helpers.boards("1L 2R")) fails stride.Misstep.out_of_stride(_)
  expect game.trials_left() == House.cottage.trials
}

test "a silent climb is lucky until the trials have proved it" (seed: u64) {
  var game = Game(:cottage, :dealt(seed))
  way_up = copy game.stairs.way_up
  expect game.climb(way_up).ending == :lucky(way_up.size - 1)

  for start in 0..way_up.size - 1 by 4 { expect game.try_run(way_up[start..].first_items(5)) == 0 }
  expect game.climb(way_up).ending == :flawless
}

test "a step that's deduced isn't left to luck, though no trial took it" {
  var game = Game(:cottage, :dealt(7))
  climb = helpers.boards("2M 4M 6M 8M 10M")
  expect game.climb(climb).ending == :lucky(4)
  expect game.try_run(helpers.boards("2M 3L 4M")) == 1
  expect game.climb(climb).ending == :lucky(3)
}

test "any creak at night is heard" (seed: u64) {
  game = Game(:cottage, :dealt(seed))
  climb = helpers.boards("2M 4M 6M 8M 10M")
  creaks = game.model_creaks(climb)
  expect game.climb(climb).ending == if creaks == 0 { :lucky(4) } else { :heard(creaks) }
}

test "beams laid by hand are the ones that are heard by day and uncovered at night" {
  house = each(House.all)
  var rng = random.new(each(0..10))
  layout = List.filled_by(house.treads, _ => house.frame.rows()[rng.below(beams.row_choices)])
  var game = Game(house, :by_hand(layout))
  for _ in 0..house.trials {
    run = helpers.random_run(house.treads, edit rng)
    expect game.try_run(run) == game.model_creaks(run)
  }

  night = game.climb(game.stairs.way_up)
  expect night.stairs.layout == layout and night.ending is not :heard(_)
}
