// Why no layout that fits the trials is ruled out: the sweep up finds a partial layout for it at
// each tread, and each of those leads to the next, so the sweep down keeps them all.
part of deduction

// This is the partial layout that the layout is merged into, once `tread` has been laid.
spec fn Partial.describes(self, layout: [Row], tread: Int, trials: [Trial]) -> Bool {
  @one_below == row_at(layout, tread - 1)
    and @top == row_at(layout, tread)
    and @unexplained == trials.map(trial => creaks_above(layout, trial.steps, tread))
}

spec fn has_partial(partials: Set<Partial>, layout: [Row], tread: Int, trials: [Trial]) -> Bool {
  any partial in partials { partial.describes(layout, tread, trials) }
}

proof fn each_trial_splits(layout: [Row], trials: [Trial], tread: Int) {
  claim every trial in trials {
    creaks_above(layout, trial.steps, tread - 1)
      == creaks_above(layout, trial.steps, tread) + trial.steps.count(
        step => step.upper_tread() == tread and window_at(layout, tread).creaks(step)
      )
  } by {
    creaks_split(layout, trial.steps, tread)
  }
}

proof fn has_each_window(
  levels: [List<Fork>],
  partials: [Set<Partial>],
  frame: Frame,
  trials: [Trial],
) {
  require are_built_from(levels, partials, frame, trials)
  claim every layout: List<Row> {
    if is_layout(layout, frame, levels.size - 1) and explains(layout, trials) {
      every i in 0..levels.size - 1 { has_window(levels[i], window_at(layout, i + 1)) }
    }
  }
}
