// One afternoon of trials on one staircase, and the night's climb.
import ./beams { Frame, Row, creaks_along, is_layout, is_silent }
import ./deduction { Trial }
import ./hint { Hint }
import ./notebook { Notebook }
import ./route { Route }
import ./staircase { Staircase }
import ./stride { Board, Step, is_climb, is_run }

// The trials are usually enough for runs that are designed with care, and often too few for testing
// one pair at a time.
pub table House | frame: Frame | treads: Size | trials: Size {
  cottage       | :three_beams | 11           | 5
  townhouse     | :two_beams   | 11           | 6
  manor         | :two_beams   | 15           | 8
}

// Where a game's staircase comes from.
pub type Origin = dealt(seed: u64) | by_hand(layout: List<Row>)

pub spec fn Origin.fits(self, house: House) -> Bool {
  match self {
    :dealt(_) => true
    :by_hand(layout) => is_layout(layout, house.frame, house.treads)
  }
}

// It can't be copied, so no trial can be walked on a spare one or taken back.
pub unique type Game {
  pub readonly house: House,
  pub readonly notebook: Notebook,
  pub readonly hints: Size = 0,
  pub readonly has_hint: Bool = false,  // one has been counted since the last trial
  stairs: Staircase,
}
  claim @notebook.frame == @house.frame and @notebook.treads == @house.treads
  claim @notebook.trials.size <= @house.trials
  claim @hints <= @notebook.trials.size + Int(@has_hint)
  // Each count in the notebook is exact for the real beams.
  claim @notebook.admits(@stairs.layout)
  // The beams never move, and no trial is forgotten or given back.
  claim every method {
    @stairs == old @stairs
      and @house == old @house
      and (old @notebook.trials).is_prefix_of(@notebook.trials)
  }

pub data OutOfTrials {}

pub fn Game.new(house: House, origin: Origin) -> Game {
  proved require origin.fits(house)
  claim terminates
  claim result.house == house and result.trials_left() == house.trials
  claim result.hints == 0 and not result.has_hint
  claim if origin is :by_hand(layout) {
    result.stairs.layout == layout and result.stairs.has_shortest_way_up()
  }

  stairs = match origin {
    :dealt(seed) => Staircase.build(house.frame, house.treads, seed)
    :by_hand(layout) => Staircase.lay(house.frame, layout)
  }

  Game { house, notebook: Notebook(house.frame, house.treads), stairs }
}

pub fn Game.trials_left(self) -> Int { @house.trials - @notebook.trials.size }

// Lets other modules' claims speak of the beams, which their code can't read.
pub spec fn Game.real_creaks(self, boards: [Board]) -> Int { creaks_along(@stairs.layout, boards) }

pub spec fn Game.has_stairs_of(self, other: Game) -> Bool { @stairs == other.stairs }

// Walks a short run by day, and returns the number of creaks.
pub fn Game.try_run(edit self, run: [Board]) -> Size {
  claim @stairs == old @stairs and @house == old @house
  claim succeeds == ((old self).trials_left() > 0 and is_run(run, @house.treads))
  claim if fails { identical(self, old self) }
  claim if succeeds { @trials_left() == (old self).trials_left() - 1 }
  claim if succeeds { @hints == old @hints and not @has_hint }
  claim if succeeds { result == creaks_along(@stairs.layout, run) }

  // The notebook is told what the player heard, and nothing else.
  claim if succeeds {
    @notebook.trials.last() is some(noted)
      and @notebook.trials == old @notebook.trials + [noted]
      and noted.steps == stride.steps_along(run)
      and noted.creaks == result
  }

  if @trials_left() == 0 { fail OutOfTrials {} }
  stride.check_run(run, @house.treads)

  steps = stride.steps_along(run)
  creaks = @stairs.count_creaks(run)
  trial = Trial { steps, creaks }  // allow(slow-guard): a run has at most four steps
  @notebook = Notebook(@house.frame, @house.treads, @notebook.trials + [trial])
  @has_hint = false
  creaks
}

pub fn Game.take_hint(edit self) -> Hint {
  claim @stairs == old @stairs and @house == old @house and identical(@notebook, old @notebook)
  claim result.suits(route.best(@notebook.trellis()), @notebook.ways(), @trials_left())

  // A suggested trial may be walked now, and its total can't already be told.
  claim if result is :trial(run, _) {
    @trials_left() > 0 and is_run(run, @house.treads) and hint.is_in_doubt(@notebook.ways(), run)
  }

  // Only the first suggestion since the last trial is counted.
  claim @hints == old @hints + Int(result is :trial(_, _) and not old @has_hint)
  claim @has_hint == (old @has_hint or result is :trial(_, _))

  proof has_a_chance(self)
  given = hint.advise(@notebook.trellis(), @trials_left())
  if given is :trial(_, _) and not @has_hint {
    @hints += 1
    @has_hint = true
  }

  given
}

// The real staircase is one of the ways, so the best route is never sure to creak.
pub proof fn has_a_chance(game: Game) {
  claim every best: Route {
    if best.is_best(game.notebook.ways(), game.house.treads) { best.odds.part > 0 }
  }

  notebook.each_way_counts_once(game.notebook, game.stairs.layout)
  prove beams.count_silent(game.notebook.ways(), game.stairs.way_up) > 0
}

pub type Ending =
  | heard(creaks: Size)
  | lucky(unproved: Size)  // silent, though the notebook hadn't proved this many of the steps
  | flawless

// A climb that has been made. It's the only way for the beams to leave a Game.
pub data Night { climb: List<Board>, ending: Ending, stairs: Staircase }

pub fn Game.climb(self, climb: [Board]) -> Night {
  claim succeeds == is_climb(climb, @house.treads)
  claim if succeeds { result.stairs == @stairs and result.climb == climb }
  claim if succeeds {
    (result.ending is not :heard(_)) == is_silent(@stairs.layout, climb)
  }

  claim if succeeds and result.ending is :heard(creaks) {
    creaks == creaks_along(@stairs.layout, climb)
  }

  // Whoever trusts the notebook is never caught.
  claim if succeeds {
    (result.ending is :flawless) == (@notebook.unproved_along(climb) == 0)
  }

  // What's left to luck is just the steps that the trials don't prove safe.
  claim if succeeds and result.ending is :lucky(unproved) {
    unproved == @notebook.unproved_along(climb)
  }

  // No game is lost from the start.
  claim if climb == @stairs.way_up { succeeds and result.ending is not :heard(_) }

  stride.check_climb(climb, @house.treads)

  heard = @stairs.count_creaks(climb)
  unproved = @notebook.count_unproved(climb)
  ending: Ending = if heard > 0 {
    :heard(heard)
  } else if unproved > 0 {
    :lucky(unproved)
  } else {
    :flawless
  }

  Night { climb, ending, stairs: @stairs }
}
