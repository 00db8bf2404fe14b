// What the player knows: the trials, and all that follows from them. A notebook never sees the real
// staircase, so it can't give anything away.
import ./beams { Frame, Row, is_layout, is_silent, layouts_from, shares_beam }
import ./deduction { Trial, explains, is_possible, stay_within }
import ./stride { Board, Step, can_reach, is_step_up, is_walk }
import ./trellis { Trellis, max_treads }
import ./window { Window, window_at }

pub type Mark = safe | creaky | unknown

pub type Notebook {
  pub readonly frame: Frame,
  pub readonly treads: Size,
  pub readonly trials: List<Trial>,
  frozen_trellis: Frozen<Trellis>,  // it can take megabytes, so copies of a notebook share it
  windows: List<Set<Window>>,
}
  claim @frozen_trellis.layouts
    == layouts_from([], @frame, @treads).filter(layout => explains(layout, @trials))
  claim @frozen_trellis.treads() == @treads and @treads <= max_treads
  // The windows are just those of the layouts that fit the trials.
  claim @windows.size == @treads
  claim every layout: List<Row> {
    if is_layout(layout, @frame, @treads) and explains(layout, @trials) {
      every i in 0..@treads { @windows[i].has(window_at(layout, i + 1)) }
    }
  }
  claim stay_within(@trials, @treads)
  claim every i, windows in @windows {
    every window in windows { is_possible(window, i + 1, @frame, @treads, @trials) }
  }

pub fn Notebook.new(frame: Frame, treads: Size, take trials: List<Trial> = []) -> Notebook {
  proved require 0 < treads <= max_treads and stay_within(trials, treads)
  claim result.frame == frame and result.treads == treads and result.trials == old trials

  trellis = deduction.build_trellis(frame, treads, trials)
  windows = List.filled_by(treads, level => trellis.windows(level))
  Notebook { frame, treads, trials, frozen_trellis: Frozen.of(trellis), windows }
}

// For all that the player has heard, the beams could lie like this.
pub spec fn Notebook.admits(self, layout: [Row]) -> Bool {
  is_layout(layout, @frame, @treads) and explains(layout, @trials)
}

pub spec fn Notebook.covers(self, step: Step) -> Bool {
  can_reach(step.from, step.to) and step.upper_tread() <= @treads
}

// What the trials prove about a step, going by every layout that fits them.
pub spec fn Notebook.proved_mark(self, step: Step) -> Mark {
  can_creak = any layout: List<Row> { @admits(layout) and shares_beam(layout, step) }
  can_be_silent = any layout: List<Row> { @admits(layout) and not shares_beam(layout, step) }
  if not can_creak { :safe } else if not can_be_silent { :creaky } else { :unknown }
}

pub fn Notebook.mark(self, step: Step) -> Mark {
  require step.is_within_stride() and step.upper_tread() <= @treads

  // No mark is wrong for any layout that fits the trials, and no pair that they prove is missed.
  claim result == @proved_mark(step)

  windows = @windows[step.upper_tread() - 1]
  if not windows.any(window => window.creaks(step)) {
    :safe
  } else if windows.all(window => window.creaks(step)) {
    :creaky
  } else {
    :unknown
  }
}

// Returns each pair with this mark once, as a step up, from the bottom of the stairs to the top.
fn Notebook.steps_marked(self, mark: Mark) -> List<Step> {
  claim every step: Step {
    result.has(step) == (is_step_up(step, @treads) and @proved_mark(step) == mark)
  }

  stride.all_steps_up(@treads).filter(step => @mark(step) == mark)
}

// The steps that have just been proved.
pub data Discoveries { safe: List<Step>, creaky: List<Step> }

pub fn Notebook.discoveries_since(self, earlier: Notebook) -> Discoveries {
  proved require earlier.treads == @treads

  // Each list has just the pairs that have its mark now, and had none before.
  claim every step: Step {
    was_unknown = is_step_up(step, @treads) and earlier.proved_mark(step) is :unknown
    result.safe.has(step) == (was_unknown and @proved_mark(step) is :safe)
      and result.creaky.has(step) == (was_unknown and @proved_mark(step) is :creaky)
  }

  Discoveries {
    safe: @steps_marked(:safe).filter(step => earlier.mark(step) is :unknown),
    creaky: @steps_marked(:creaky).filter(step => earlier.mark(step) is :unknown),
  }
}

// For all that the trials show, one or more of these steps could creak.
pub spec fn Notebook.could_creak(self, steps: [Step]) -> Bool {
  any layout: List<Row> {
    @admits(layout) and any step in steps { shares_beam(layout, step) }
  }
}

// For all that the trials show, these steps could all be silent on one staircase.
pub spec fn Notebook.could_be_silent(self, steps: [Step]) -> Bool {
  any layout: List<Row> {
    @admits(layout) and every step in steps { not shares_beam(layout, step) }
  }
}

// The number of these boards' steps that could creak, for all that the trials show.
pub spec fn Notebook.unproved_along(self, boards: [Board]) -> Int {
  range_list(1, boards.size)
    .count(i => @proved_mark(Step { from: boards[i - 1], to: boards[i] }) is not :safe)
}

// Counts the steps that aren't marked safe.
pub fn Notebook.count_unproved(self, boards: [Board]) -> Size {
  proved require is_walk(boards, @treads)
  claim result == @unproved_along(boards)
  claim (result == 0) == stride.steps_along(boards).all(step => @mark(step) is :safe)
  claim every layout: List<Row> {
    if @admits(layout) and result == 0 { is_silent(layout, boards) }
  }

  stride.steps_along(boards).count(step => @mark(step) is not :safe)
}

pub spec fn Notebook.ways(self) -> [List<Row>] {
  layouts_from([], @frame, @treads).filter(layout => explains(layout, @trials))
}

// The ways are just the layouts that fit the trials, each counted once.
pub proof fn each_way_counts_once(notebook: Notebook, layout: [Row]) {
  claim notebook.ways().count(way => way == layout) == Int(notebook.admits(layout))
  claim notebook.ways().has(layout) == notebook.admits(layout)

  beams.is_listed_once(layout, [], notebook.frame, notebook.treads)
}

// So a climb is silent in all of the ways, or in none, only when the trials prove it.
pub proof fn sure_odds_are_proved(notebook: Notebook, climb: [Board]) {
  spec silent = beams.count_silent(notebook.ways(), climb)
  claim (silent == notebook.ways().size) == notebook.proves_silent(climb)
  claim (silent == 0) == every layout: List<Row> {
    if notebook.admits(layout) { not is_silent(layout, climb) }
  }

  prove every layout: List<Row> { notebook.ways().has(layout) == notebook.admits(layout) } by {
    each_way_counts_once(notebook, layout)
  }
}

// Likewise, some steps could all be silent just when they're silent in one of the ways.
pub proof fn silent_ways_are_counted(notebook: Notebook, steps: [Step]) {
  claim (beams.count_giving(notebook.ways(), steps, 0) > 0) == notebook.could_be_silent(steps)

  prove every layout: List<Row> { notebook.ways().has(layout) == notebook.admits(layout) } by {
    each_way_counts_once(notebook, layout)
  }

  quiet =
    notebook.ways().first_where(way => steps.count(step => shares_beam(way, step)) == 0) else return
  prove notebook.admits(quiet) and every step in steps { not shares_beam(quiet, step) }
}

pub spec fn Notebook.proves_silent(self, climb: [Board]) -> Bool {
  every layout: List<Row> {
    if @admits(layout) { is_silent(layout, climb) }
  }
}

pub fn Notebook.trellis(self) -> read Trellis {
  claim result.layouts == @ways() and result.treads() == @treads

  @frozen_trellis.value
}
