// Answers each line that the player types.
import ./beams { count_silent }
import ./chart
import ./command { Command, Unreadable }
import ./game { Game, OutOfTrials }
import ./notebook { Notebook, sure_odds_are_proved }
import ./review { Review }
import ./route
import ./story
import ./stride { Board, Misstep, is_climb, is_run }

pub data Reply { text: Text, ends_game: Bool = false }

// Returns none for a line with no words.
pub fn respond(edit game: Game, line: Str) -> Reply? {
  claim terminates
  claim (result is none) == (command.parse(line) returns none)

  // An accepted climb ends the game, and so does quitting, but no other line.
  claim (result is some(reply) and reply.ends_game)
    == (makes_climb(old game, line) or command.parse(line) returns some(:quit))
  claim (Game.climb returned _) == makes_climb(old game, line)

  // No line moves the beams, or changes the house.
  claim game.has_stairs_of(old game) and game.house == old game.house

  // An accepted trial costs one trial, and any other line changes nothing but the hints' count.
  claim if makes_trial(old game, line) {
    game.trials_left() == (old game).trials_left() - 1
  } else if command.parse(line) returns some(:hint) {
    identical(game.notebook, old game.notebook)
  } else {
    identical(game, old game)
  }

  // A trial's reply has its exact count, and what the notebook has just gained.
  claim if makes_trial(old game, line) and command.parse(line) returns some(:run(run)) {
    last story.trial(walked, creaks) returned heard
      and walked == run
      and creaks == game.real_creaks(run)
      and last Notebook.discoveries_since(later, earlier) returned found
      and identical(earlier, old game.notebook)
      and identical(later, game.notebook)
      and last story.discoveries(worded) returned news
      and worded == found
      and result is some(reply)
      and reply.text == "{heard}\n{news}"
  }

  // Only a whole climb is reviewed, so no part of one is called manageable or silent.
  claim (story.plan called) == (makes_plan(game, line) or command.parse(line) returns some(:route))
  claim before Review.new(notes, steps) {
    any climb: List<Board> {
      is_climb(climb, notes.treads) and steps == stride.steps_along(climb)
    }
  }

  // A plan's reply is the review of all its steps, by the notebook as it stands.
  claim if makes_plan(game, line) and command.parse(line) returns some(:plan(climb)) {
    last Review.new(notes, steps) returned review
      and identical(notes, game.notebook)
      and steps == stride.steps_along(climb)
      and last story.plan(worded) returned shown
      and worded == review
      and result is some(reply)
      and reply.text == shown
  }

  claim if command.parse(line) returns some(:notes) {
    last chart.notes(notes) returned drawing
      and identical(notes, game.notebook)
      and result is some(reply)
      and reply.text == drawing
  }

  claim if command.parse(line) returns some(:route) {
    last show_route(notes) returned shown
      and identical(notes, game.notebook)
      and result is some(reply)
      and reply.text == shown
  }

  claim if command.parse(line) returns some(:hint) {
    last Game.take_hint(_) returned given
      and result is some(reply)
      and reply.text == story.advice(given)
  }

  claim if command.parse(line) returns some(:help) {
    last story.rules(described) returned rules
      and described == game.house
      and result is some(reply)
      and reply.text == rules
  }

  // A climb's reply ends with the verdict on that climb, and then the lesson.
  claim if makes_climb(old game, line) and command.parse(line) returns some(:climb(climb)) {
    last Game.climb(played, climbed) returned night
      and identical(played, game)
      and climbed == climb
      and last story.verdict(judged) returned verdict
      and judged == night
      and last story.lesson(_, _, _) returned lesson
      and result is some(reply)
      and reply.text.ends_with("{verdict}\n\n{lesson}")
  }

  obey(edit game, try command.parse(line)) catch refusal {
    text: Text = match refusal {
      Unreadable(reason) => story.unreadable(reason)
      Misstep(reason) => story.misstep(reason, game.house.treads)
      OutOfTrials(_) => story.out_of_trials
    }

    Reply { text }
  }
}

fn obey(edit game: Game, order: Command) -> Reply {
  // Only a trial that's really walked costs anything, though a hint is counted.
  claim if fails or order is not :run(_) | :hint { identical(game, old game) }
  claim if order is :hint { identical(game.notebook, old game.notebook) }
  claim if order is :run(run) {
    succeeds == (is_run(run, (old game).house.treads) and (old game).trials_left() > 0)
      and if succeeds { game.trials_left() == (old game).trials_left() - 1 }
  }

  spec is_night = order is :climb(climb) and is_climb(climb, (old game).house.treads)
  claim (Game.climb returned _) == is_night
  claim (succeeds and result.ends_game) == (is_night or order is :quit)

  match order {
    :run(boards) => Reply { text: walk_trial(edit game, boards) }
    :plan(boards) => Reply { text: review_plan(game.notebook, boards) }
    :climb(boards) => Reply { text: play_night(game, boards), ends_game: true }
    :notes => Reply { text: chart.notes(game.notebook) }
    :route => Reply { text: show_route(game.notebook) }
    :hint => Reply { text: story.advice(game.take_hint()) }
    :help => Reply { text: story.rules(game.house) }
    :quit => Reply { text: story.farewell, ends_game: true }
  }
}

fn walk_trial(edit game: Game, run: [Board]) -> Text {
  before = game.notebook
  creaks = game.try_run(run)
  "{story.trial(run, creaks)}\n{story.discoveries(game.notebook.discoveries_since(before))}"
}

// This takes just the notebook, so a plan can't serve as a free trial.
fn review_plan(notebook: Notebook, climb: [Board]) -> Text {
  stride.check_climb(climb, notebook.treads)
  story.plan(Review(notebook, stride.steps_along(climb)))
}

fn show_route(notebook: Notebook) -> Text {
  proved require notebook.treads >= 2

  // The best route is named, and then reviewed just as a plan is.
  claim last route.best(_) returned best
    and best.is_best(notebook.ways(), notebook.treads)
    and last Review.new(notes, steps) returned review
    and identical(notes, notebook)
    and steps == stride.steps_along(best.climb)
    and last story.plan(worded) returned shown
    and worded == review
    and result == "{story.best_route(best.climb)}\n{shown}"

  // Nobody is sent on a gamble if their trials prove a climb silent.
  claim before story.best_route(named) {
    every other: List<Board> {
      if is_climb(other, notebook.treads) and notebook.proves_silent(other) {
        notebook.proves_silent(named)
      }
    }
  }

  climb = route.best(notebook.trellis()).climb
  prove every other: List<Board> {
    (count_silent(notebook.ways(), other) == notebook.ways().size) == notebook.proves_silent(other)
  } by {
    sure_odds_are_proved(notebook, other)
  }

  "{story.best_route(climb)}\n{story.plan(Review(notebook, stride.steps_along(climb)))}"
}

fn play_night(game: Game, climb: [Board]) -> Text {
  // The lesson is given this climb's exact odds, the best route and the hints that were counted.
  claim before story.lesson(odds, best, hints) {
    odds.part == count_silent(game.notebook.ways(), climb)
      and odds.whole == game.notebook.ways().size
      and best.is_best(game.notebook.ways(), game.house.treads)
      and hints == game.hints
  }

  night = game.climb(climb)
  proof beams.steps_count_alike(game.notebook.ways(), climb, stride.steps_along(climb), 0)
  trellis = game.notebook.trellis()
  lesson = story.lesson(trellis.odds(stride.steps_along(climb)), route.best(trellis), game.hints)
  "{story.climb(night)}\n\n{chart.beams(night)}\n\n{story.verdict(night)}\n\n{lesson}"
}

spec fn makes_trial(game: Game, line: Str) -> Bool {
  command.parse(line) returns some(:run(boards))
    and is_run(boards, game.house.treads)
    and game.trials_left() > 0
}

spec fn makes_plan(game: Game, line: Str) -> Bool {
  command.parse(line) returns some(:plan(boards)) and is_climb(boards, game.house.treads)
}

spec fn makes_climb(game: Game, line: Str) -> Bool {
  command.parse(line) returns some(:climb(boards)) and is_climb(boards, game.house.treads)
}
