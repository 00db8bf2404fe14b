// Works out how the beams could lie, from nothing but the trials, and builds a trellis of those
// ways.
//
// There are too many layouts to try each one. But a step spans at most three treads, so the rest
// of a staircase only depends on the last two treads below it, and on how many of each trial's
// creaks are still unexplained. Partial layouts that agree on those are merged into one Partial. A
// sweep up the stairs extends each by a tread at a time. A sweep down drops those that led nowhere,
// and makes a fork of each that's left.
import ./beams { Frame, Row, goes_on_from, is_layout, layouts_from, no_row, row_at, shares_beam }
import ./stride { Step, Tread, are_steps, can_reach }
import ./trellis { Branch, Fork, Trellis, count_paths, has_window, max_treads }
import ./window { Window, creaks_above, creaks_onto, creaks_split, window_at }

part proofs/deduction, proofs/completeness, proofs/counting

// A run, and the total that was heard.
pub data Trial { steps: List<Step>, creaks: Size }
  where steps.size > 0 and steps.all(step => step.is_within_stride())

// `unexplained` has, for each trial, the creaks that would have to come from higher up.
data Partial { one_below: Row, top: Row, unexplained: List<Int> }

// Where each trial's steps lie, as seen from the tread that's being laid. Thousands of partial
// layouts are extended at one stage, so this is worked out once for them all.
type Stage { tread: Tread, trials: List<Trial>, arriving: List<List<Step>>, steps_above: List<Int> }
  claim @tread <= max_treads
  claim @arriving == @trials.map(trial => trial.steps.filter(step => step.upper_tread() == @tread))
  claim @steps_above == @trials.map(trial => trial.steps.count(step => step.upper_tread() > @tread))

fn Stage.new(tread: Tread, trials: [Trial]) -> Stage {
  proved require tread <= max_treads

  arriving = trials.map(trial => trial.steps.filter(step => step.upper_tread() == tread))
  steps_above = trials.map(trial => trial.steps.count(step => step.upper_tread() > tread))
  Stage { tread, trials, arriving, steps_above }
}

// Returns a trellis with one path for each layout that fits the trials.
pub fn build_trellis(frame: Frame, treads: Size, trials: [Trial]) -> Trellis {
  proved require 0 < treads <= max_treads and stay_within(trials, treads)
  claim result.treads() == treads
  claim result.layouts == layouts_from([], frame, treads).filter(layout => explains(layout, trials))

  // No layout that fits the trials is ever ruled out.
  claim every layout: List<Row> {
    if is_layout(layout, frame, treads) and explains(layout, trials) {
      every i in 0..treads { has_window(result.levels[i], window_at(layout, i + 1)) }
    }
  }

  // Nor is a window kept unless such a layout has it.
  claim every i in 0..treads {
    every window: Window {
      if has_window(result.levels[i], window) { is_possible(window, i + 1, frame, treads, trials) }
    }
  }

  var partials = sweep_up(frame, treads, trials)
  levels = sweep_down(edit partials, frame, trials)
  proof has_each_layout(levels, partials, frame, trials)
  proof has_each_window(levels, partials, frame, trials)
  proof each_window_is_possible(levels, partials, frame, trials)
  Trellis(
    levels,
    proof_only(layouts_from([], frame, treads).filter(layout => explains(layout, trials))),
  )
}

// Returns the partial layouts that fit so far, for the hall and then for each tread.
fn sweep_up(frame: Frame, treads: Size, trials: [Trial]) -> List<Set<Partial>> {
  proved require 0 < treads <= max_treads and stay_within(trials, treads)
  claim result.size == treads + 1
  claim span_the_stairs(result, frame, trials) and lead_down(result, frame, trials)

  proof hall_sums_up(Partial.hall(trials), trials)
  var partials: List<Set<Partial>> = [Set.of([Partial.hall(trials)])]
  for i in 0..treads {
    invariant partials.size == i + 1 and start_in_hall(partials, trials)
    invariant lead_down(partials, frame, trials)
    invariant if i == treads {
      every partial in partials[i] { partial.explains_all(trials) }
    }

    invariant every layout: List<Row> {
      if is_layout(layout, frame, treads) and explains(layout, trials) {
        every tread in 0..=i { has_partial(partials[tread], layout, tread, trials) }
      }
    }

    partials.push(extend_all(partials[i], frame, Stage(i + 1, trials)))
  }

  partials
}

fn Partial.hall(trials: [Trial]) -> Partial {
  Partial { one_below: no_row, top: no_row, unexplained: trials.map(trial => trial.creaks) }
}

fn extend_all(below: Set<Partial>, frame: Frame, stage: Stage) -> Set<Partial> {
  spec tread = stage.tread
  spec trials = stage.trials

  proved require are_reached(below, tread - 1, frame, trials)
  claim are_reached(result, tread, frame, trials)
  claim if stay_within(trials, tread) {
    every partial in result { partial.explains_all(trials) }
  }

  claim every layout: List<Row> {
    if frame.allows(row_at(layout, tread)) and has_partial(below, layout, tread - 1, trials) {
      has_partial(result, layout, tread, trials)
    }
  }

  var above = Set<Partial>()
  for partial in below { partial.extend_into(edit above, frame, stage) }

  above
}

fn Partial.extend_into(self, edit above: Set<Partial>, frame: Frame, stage: Stage) {
  spec tread = stage.tread
  spec trials = stage.trials

  proved require @is_reached(tread - 1, frame, trials)
  claim every partial in old above { above.has(partial) }
  claim every partial in above {
    (old above).has(partial) or partial.is_laid_right(tread, frame, trials)
  }

  claim every layout: List<Row> {
    if frame.allows(row_at(layout, tread)) and @describes(layout, tread - 1, trials) {
      has_partial(above, layout, tread, trials)
    }
  }

  rows = frame.rows()
  for at, row in rows {
    invariant every layout: List<Row> {
      if rows[..at].has(row_at(layout, tread)) and @describes(layout, tread - 1, trials) {
        has_partial(above, layout, tread, trials)
      }
    }

    next = @extend(row, stage)
    if not next.can_add_up(stage) { continue }
    proof reaches_next(self, next, tread, frame, trials)
    above.put(next)
  }
}

fn Partial.window(self, top: Row) -> Window {
  Window { two_below: @one_below, one_below: @top, top }
}

fn Partial.extend(self, row: Row, stage: Stage) -> Partial {
  spec tread = stage.tread
  spec trials = stage.trials

  proved require @has_counts(trials)
  claim result.unexplained.size == trials.size
  claim every layout: List<Row> {
    if @describes(layout, tread - 1, trials) and row == row_at(layout, tread) {
      result.describes(layout, tread, trials)
    }
  } by {
    each_trial_splits(layout, trials, tread)
  }

  claim result.top == row and result.follows(self, tread, trials)

  window = @window(row)
  unexplained = List.filled_by(stage.trials.size, i => {
    @unexplained[i] - stage.arriving[i].count(step => window.creaks(step))
  })

  Partial { one_below: @top, top: row, unexplained }
}

fn Partial.can_add_up(self, stage: Stage) -> Bool {
  proved require @unexplained.size == stage.trials.size
  claim if result { @has_counts(stage.trials) }
  claim every layout: List<Row> {
    if @describes(layout, stage.tread, stage.trials) { result }
  }

  claim if result and stay_within(stage.trials, stage.tread) { @explains_all(stage.trials) }

  every i, creaks in @unexplained { 0 <= creaks <= stage.steps_above[i] }
}

// Drops the partial layouts that lead nowhere, and returns a fork for each of the rest.
fn sweep_down(
  edit partials: List<Set<Partial>>,
  frame: Frame,
  trials: [Trial],
) -> List<List<Fork>> {
  proved require partials.size <= max_treads + 1 and stay_within(trials, partials.size - 1)
  proved require span_the_stairs(partials, frame, trials) and lead_down(partials, frame, trials)
  claim partials.size == (old partials).size and are_built_from(result, partials, frame, trials)

  // Every dead end is dropped, and all that's left still leads down to the hall.
  claim lead_up(result, 1) and lead_down(partials, frame, trials)

  treads = partials.size - 1
  var levels = List.filled(treads, List<Fork>())
  levels.push(List.filled(partials[treads].size, Fork { branches: [] }))
  for i in reverse 0..treads {
    invariant levels.size == treads + 1 and partials.size == treads + 1
    invariant levels[treads].size == partials[treads].size
    invariant span_the_stairs(partials, frame, trials)
    invariant lead_up(levels, i) and lead_down(partials, frame, trials)
    invariant every level in i..treads {
      are_forks_of(levels[level], partials, level, frame, trials)
    }

    (kept, forks) = find_forks(partials[i], frame, Stage(i + 1, trials), partials[i + 1])
    partials[i] = kept
    levels[i] = forks
  }

  levels
}

// Returns the partial layouts that lead to one of those above, and their forks. The hall is kept in
// any case, so that trials which disagree give a trellis with no paths.
fn find_forks(
  below: Set<Partial>,
  frame: Frame,
  stage: Stage,
  above: Set<Partial>,
) -> (Set<Partial>, List<Fork>) {
  spec tread = stage.tread
  spec trials = stage.trials

  proved require every partial in below { partial.has_counts(trials) }
  claim every partial in result.0 { below.has(partial) }
  claim fork_to(result.0, result.1, frame, tread, trials, above)
  claim if tread == 1 { result.0.size == below.size } else { have_branches(result.1) }
  claim every layout: List<Row> {
    if frame.allows(row_at(layout, tread))
        and has_partial(below, layout, tread - 1, trials)
        and has_partial(above, layout, tread, trials) {
      has_partial(result.0, layout, tread - 1, trials)
    }
  }

  var kept = Set<Partial>(), forks = List<Fork>()
  for partial in below {
    invariant every done in kept { below.has(done) and not _rest.has(done) }

    // The forks are in the same order as the partial layouts that are kept.
    invariant fork_to(kept, forks, frame, tread, trials, above)
    invariant if tread == 1 { kept.size + _rest.size() == below.size } else { have_branches(forks) }

    fork = partial.fork(frame, stage, above)
    if fork.branches.is_empty() and stage.tread > 1 { continue }
    kept.add(partial)
    forks.push(fork)
  }

  (kept, forks)
}

fn Partial.fork(self, frame: Frame, stage: Stage, above: Set<Partial>) -> Fork {
  proved require @has_counts(stage.trials)
  claim @branches_to(result.branches, frame.rows(), stage.tread, stage.trials, above)

  rows = frame.rows()
  var branches = List<Branch>()
  for at, row in rows {
    invariant branches.size <= at
      and @branches_to(branches, rows[..at], stage.tread, stage.trials, above)

    to = above.position(@extend(row, stage)) else continue
    branches.push(Branch { window: @window(row), to })
  }

  Fork { branches }
}

// These beams would have made each trial creak just as often as it did.
pub spec fn explains(layout: [Row], trials: [Trial]) -> Bool {
  every trial in trials {
    trial.creaks == trial.steps.count(step => shares_beam(layout, step))
  }
}

// No trial goes above this tread.
pub spec fn stay_within(trials: [Trial], treads: Int) -> Bool {
  every trial in trials {
    every step in trial.steps { step.upper_tread() <= treads }
  }
}

// Some layout that fits the trials has this window at this tread.
pub spec fn is_possible(
  window: Window,
  tread: Int,
  frame: Frame,
  treads: Int,
  trials: [Trial],
) -> Bool {
  any layout: List<Row> {
    is_layout(layout, frame, treads)
      and explains(layout, trials)
      and window_at(layout, tread) == window
  }
}
