// Works out how the beams could lie, from nothing but the trials.
//
// There are too many layouts to try each one. But a step spans at most three treads, so the rest
// of a staircase only depends on the last two treads below it, and on how many of each trial's
// creaks are still unexplained. Partial layouts that agree on those are merged into one Partial. A
// sweep up the stairs extends each by a tread at a time, and a sweep down drops those that led
// nowhere.
import ./beams { Frame, Row, goes_on_from, is_layout, layouts_from, no_row, row_at, shares_beam }
import ./stride { Step, Tread, are_steps, can_reach }
import ./trellis { Branch, Fork, Trellis, count_paths, max_treads }
import ./window { Window, creaks_above, creaks_onto, creaks_split, window_at }

part proofs/deduction, proofs/completeness, proofs/counting

// A run, and the total that was heard.
pub data Trial { steps: List<Step>, creaks: Size }
  where steps.size > 0 and steps.all(step => step.is_within_stride())

// `unexplained` has, for each trial, the creaks that would have to come from higher up.
data Partial { one_below: Row, top: Row, unexplained: List<Int> }

// One way to extend a partial layout by a tread.
data Link { from: Partial, to: Partial }

// Returns the windows that each tread has in some layout that fits the trials.
pub fn possible_windows(frame: Frame, treads: Size, trials: [Trial]) -> List<Set<Window>> {
  claim result.size == treads

  // No layout that fits the trials is ever ruled out.
  claim every layout: List<Row> {
    if is_layout(layout, frame, treads) and explains(layout, trials) {
      every i in 0..treads { result[i].has(window_at(layout, i + 1)) }
    }
  }

  // Nor is a window kept unless such a layout has it.
  claim if stay_within(trials, treads) {
    every i, windows in result {
      every window in windows { is_possible(window, i + 1, frame, treads, trials) }
    }
  }

  layers = sweep_down(sweep_up(frame, treads, trials))
  proof each_link_is_possible(layers, frame, trials)
  layers.map(links => Set.of(links.map(link => link.from.window(link.to.top))))
}

// Says whether any layout fits the trials.
pub fn can_explain(frame: Frame, treads: Size, trials: [Trial]) -> Bool {
  proved require treads > 0 and stay_within(trials, treads)
  claim result == any layout: List<Row> {
    is_layout(layout, frame, treads) and explains(layout, trials)
  }

  not possible_windows(frame, treads, trials)[0].is_empty()
}

// Returns a trellis with one path for each layout that fits the trials. Each fork is a partial
// layout.
pub fn build_trellis(frame: Frame, treads: Size, trials: [Trial]) -> Trellis {
  proved require 0 < treads <= max_treads and stay_within(trials, treads)
  claim result.treads() == treads
  claim result.layouts == layouts_from([], frame, treads).filter(layout => explains(layout, trials))

  partials = kept_partials(frame, treads, trials)
  var levels = List<List<Fork>>()
  for i in 0..treads {
    invariant levels.size == i
      and every level in 0..i { are_forks_of(levels[level], partials, level, frame, trials) }

    levels.push(partials[i].map(partial => partial.fork(frame, i + 1, trials, partials[i + 1])))
  }

  levels.push(List.filled(partials[treads].size, Fork { branches: [] }))
  proof has_each_layout(levels, partials, frame, trials)
  Trellis(
    levels,
    proof_only(layouts_from([], frame, treads).filter(layout => explains(layout, trials))),
  )
}

// Returns the partial layouts that both sweeps keep, for the hall and then for each tread.
fn kept_partials(frame: Frame, treads: Size, trials: [Trial]) -> List<Set<Partial>> {
  proved require treads > 0 and stay_within(trials, treads)
  claim result.size == treads + 1 and span_the_stairs(result, frame, trials)

  layers = sweep_down(sweep_up(frame, treads, trials))
  partials = List.filled_by(treads + 1, tread => if tread == 0 {
    Set.of([Partial.hall(trials)])
  } else {
    ends(layers[tread - 1])
  })

  prove every i, links in layers {
    every link in links { partials[i + 1].has(link.to) }
  }

  prove every tread in 1..=treads {
    every partial in partials[tread] {
      any link in layers[tread - 1] { link.to == partial }
    }
  }

  partials
}

fn ends(links: [Link]) -> Set<Partial> {
  claim every link in links { result.has(link.to) }
  claim every partial in result {
    any link in links { link.to == partial }
  }

  Set.of(links.map(link => link.to))
}

fn Partial.fork(self, frame: Frame, tread: Tread, trials: [Trial], above: Set<Partial>) -> Fork {
  proved require @has_counts(trials)
  claim @branches_to(result.branches, frame.rows(), tread, trials, above)

  rows = frame.rows()
  var branches = List<Branch>()
  for at, row in rows {
    invariant branches.size <= at and @branches_to(branches, rows[..at], tread, trials, above)

    to = above.position(@extend(row, tread, trials)) else continue
    branches.push(Branch { window: @window(row), to })
  }

  Fork { branches }
}

fn Partial.hall(trials: [Trial]) -> Partial {
  Partial { one_below: no_row, top: no_row, unexplained: trials.map(trial => trial.creaks) }
}

fn sweep_up(frame: Frame, treads: Size, trials: [Trial]) -> List<List<Link>> {
  claim result.size == treads
  claim every layout: List<Row> {
    if is_layout(layout, frame, treads) and explains(layout, trials) {
      has_path(result, layout, trials)
    }
  }

  claim are_laid_right(result, frame, trials) and lead_down(result, trials)

  var partials: List<Partial> = [Partial.hall(trials)], layers = List<List<Link>>()
  for i in 0..treads {
    invariant layers.size == i
    invariant every layout: List<Row> {
      if is_layout(layout, frame, treads) and explains(layout, trials) {
        has_path(layers, layout, trials) and has_partial(partials, layout, i, trials)
      }
    }

    // Each partial layout was reached from the hall, by rows that the frame allows.
    invariant are_laid_right(layers, frame, trials) and lead_down(layers, trials)
    invariant every partial in partials {
      partial.has_counts(trials) and partial.is_reached(layers, i, trials)
    }

    links = extend_all(partials, frame, i + 1, trials)
    partials = Set.of(links.map(link => link.to)).into_list()
    layers.push(links)
  }

  layers
}

fn extend_all(partials: [Partial], frame: Frame, tread: Tread, trials: [Trial]) -> List<Link> {
  proved require every partial in partials { partial.has_counts(trials) }
  claim every layout: List<Row> {
    if frame.allows(row_at(layout, tread)) and has_partial(partials, layout, tread - 1, trials) {
      has_link(result, layout, tread, trials)
    }
  }

  claim every link in result {
    partials.has(link.from) and link.is_laid_right(frame, tread, trials)
  }

  var links = List<Link>()
  for partial in partials { links.append(partial.links(frame, tread, trials)) }

  links
}

fn Partial.links(self, frame: Frame, tread: Tread, trials: [Trial]) -> List<Link> {
  proved require @has_counts(trials)
  claim every layout: List<Row> {
    if frame.allows(row_at(layout, tread)) and @describes(layout, tread - 1, trials) {
      has_link(result, layout, tread, trials)
    }
  }

  claim every link in result {
    link.from == self and link.is_laid_right(frame, tread, trials)
  }

  rows = frame.rows()
  var links = List<Link>()
  for at, row in rows {
    invariant every layout: List<Row> {
      if rows[..at].has(row_at(layout, tread)) and @describes(layout, tread - 1, trials) {
        has_link(links, layout, tread, trials)
      }
    }

    to = @extend(row, tread, trials)
    if to.can_add_up(tread, trials) { links.push(Link { from: self, to }) }
  }

  links
}

fn Partial.window(self, top: Row) -> Window {
  Window { two_below: @one_below, one_below: @top, top }
}

fn Partial.extend(self, row: Row, tread: Tread, trials: [Trial]) -> Partial {
  proved require @has_counts(trials)
  claim result.unexplained.size == trials.size
  claim every layout: List<Row> {
    if @describes(layout, tread - 1, trials) and row == row_at(layout, tread) {
      result.describes(layout, tread, trials)
    }
  } by {
    each_trial_splits(layout, trials, tread)
  }

  claim result.top == row and result.follows(self, tread, trials)

  window = @window(row)
  unexplained = List.filled_by(trials.size, i => {
    @unexplained[i]
      - trials[i].steps.count(step => step.upper_tread() == tread and window.creaks(step))
  })

  Partial { one_below: @top, top: row, unexplained }
}

fn Partial.can_add_up(self, tread: Tread, trials: [Trial]) -> Bool {
  proved require @unexplained.size == trials.size
  claim if result { @has_counts(trials) }
  claim every layout: List<Row> {
    if @describes(layout, tread, trials) { result }
  }

  claim if result and stay_within(trials, tread) { @explains_all(trials) }

  every i, trial in trials {
    0 <= @unexplained[i] <= trial.steps.count(step => step.upper_tread() > tread)
  }
}

fn sweep_down(take layers: List<List<Link>>) -> List<List<Link>> {
  claim result.size == (old layers).size
  claim every layout: List<Row>, trials: List<Trial> {
    if has_path(old layers, layout, trials) { has_path(result, layout, trials) }
  }

  // Every dead end is dropped, and each link that's left still leads down to the hall.
  claim are_kept_from(result, old layers) and lead_up(result, 1)
  claim every trials: List<Trial> {
    if lead_down(old layers, trials) { lead_down(result, trials) }
  }

  for i in reverse 1..layers.size {
    invariant every layout: List<Row>, trials: List<Trial> {
      if has_path(old layers, layout, trials) { has_path(layers, layout, trials) }
    }

    invariant are_kept_from(layers, old layers) and lead_up(layers, i)
    invariant every trials: List<Trial> {
      if lead_down(old layers, trials) { lead_down(layers, trials) }
    }

    continued = Set.of(layers[i].map(link => link.from))
    layers[i - 1].retain(link => continued.has(link.to))
  }

  layers
}

// These beams would have made each trial creak just as often as it did.
pub spec fn explains(layout: [Row], trials: [Trial]) -> Bool {
  every trial in trials {
    trial.creaks == trial.steps.count(step => shares_beam(layout, step))
  }
}

// No trial goes above this tread.
pub spec fn stay_within(trials: [Trial], treads: Int) -> Bool {
  every trial in trials {
    every step in trial.steps { step.upper_tread() <= treads }
  }
}

// Some layout that fits the trials has this window at this tread.
pub spec fn is_possible(
  window: Window,
  tread: Int,
  frame: Frame,
  treads: Int,
  trials: [Trial],
) -> Bool {
  any layout: List<Row> {
    is_layout(layout, frame, treads)
      and explains(layout, trials)
      and window_at(layout, tread) == window
  }
}
