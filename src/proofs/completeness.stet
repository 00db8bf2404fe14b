// Why each window that's kept is in a layout that fits the trials: some rows lead from the hall to
// its branch, and once the dead ends are dropped, more rows lead on from it to the landing.
// Together they're such a layout.
part of deduction

spec fn Partial.is_hall(self, trials: [Trial]) -> Bool {
  @one_below == no_row
    and @top == no_row
    and every i, trial in trials { @unexplained.get(i) == trial.creaks }
}

spec fn Partial.has_counts(self, trials: [Trial]) -> Bool {
  @unexplained.size == trials.size and every creaks in @unexplained { creaks >= 0 }
}

spec fn Partial.explains_all(self, trials: [Trial]) -> Bool {
  every i in 0..trials.size { @unexplained.get(i) == 0 }
}

// This partial layout is `below` with one more tread, less the creaks that the tread explains.
spec fn Partial.follows(self, below: Partial, tread: Int, trials: [Trial]) -> Bool {
  window = below.window(@top)
  @one_below == below.top and every i, trial in trials {
    @unexplained.get(i) is some(after)
      and below.unexplained.get(i) is some(before)
      and before
        == after + trial.steps.count(step => step.upper_tread() == tread and window.creaks(step))
  }
}

// Some rows that the frame allows lead here from the hall.
spec fn Partial.is_reached(self, tread: Int, frame: Frame, trials: [Trial]) -> Bool {
  @has_counts(trials)
    and any laid: List<Row> { is_layout(laid, frame, tread) and @sums_up(laid, trials) }
}

spec fn Partial.is_laid_right(self, tread: Int, frame: Frame, trials: [Trial]) -> Bool {
  @is_reached(tread, frame, trials) and if stay_within(trials, tread) { @explains_all(trials) }
}

spec fn are_reached(partials: Set<Partial>, tread: Int, frame: Frame, trials: [Trial]) -> Bool {
  every partial in partials { partial.is_reached(tread, frame, trials) }
}

spec fn lead_down(partials: [Set<Partial>], frame: Frame, trials: [Trial]) -> Bool {
  every tread, level in partials { are_reached(level, tread, frame, trials) }
}

spec fn have_branches(forks: [Fork]) -> Bool {
  every fork in forks { fork.branches.size > 0 }
}

// From this tread up, no fork is a dead end.
spec fn lead_up(levels: [List<Fork>], tread: Int) -> Bool {
  every level in max(tread, 1)..levels.size - 1 { have_branches(levels[level]) }
}

proof fn reaches_next(below: Partial, next: Partial, tread: Int, frame: Frame, trials: [Trial]) {
  require below.is_reached(tread - 1, frame, trials) and frame.allows(next.top)
  require tread <= max_treads and next.follows(below, tread, trials) and next.has_counts(trials)
  claim next.is_reached(tread, frame, trials)

  prove every laid: List<Row> {
    if is_layout(laid, frame, tread - 1) and below.sums_up(laid, trials) {
      next.is_reached(tread, frame, trials)
    }
  } by {
    next_sums_up(below, next, laid, trials)
  }
}

// This is how some layout that fits the trials begins.
spec fn Partial.can_finish(self, tread: Int, frame: Frame, treads: Int, trials: [Trial]) -> Bool {
  any layout: List<Row> {
    is_layout(layout, frame, treads)
      and explains(layout, trials)
      and @describes(layout, tread, trials)
  }
}

// Nothing is unexplained at the top, so the rows that lead there fit the trials.
proof fn top_is_finished(top: Partial, frame: Frame, treads: Int, trials: [Trial]) {
  require stay_within(trials, treads) and top.is_laid_right(treads, frame, trials)
  claim top.can_finish(treads, frame, treads, trials)
}

// The rows that lead to one partial layout can be put under those that lead on from the next.
proof fn rows_join(laid: [Row], below: Partial, next: Partial, whole: [Row], trials: [Trial]) {
  spec tread = laid.size + 1

  require below.sums_up(laid, trials) and next.follows(below, tread, trials)
  require tread <= whole.size and next.describes(whole, tread, trials)

  spec joined = laid + whole[laid.size..]
  claim window_at(joined, tread) == below.window(next.top)
  claim below.describes(joined, laid.size, trials) and explains(joined, trials)

  prove every above: Int {
    if above >= laid.size { row_at(joined, above) == row_at(whole, above) }
  }

  prove every trial in trials {
    creaks_above(joined, trial.steps, tread) == creaks_above(whole, trial.steps, tread)
  }

  each_trial_splits(joined, trials, tread)
}

proof fn branch_is_possible(
  below: Partial,
  next: Partial,
  tread: Int,
  frame: Frame,
  treads: Int,
  trials: [Trial],
) {
  require below.is_reached(tread - 1, frame, trials) and next.follows(below, tread, trials)
  require tread <= treads and next.can_finish(tread, frame, treads, trials)

  spec is_on_a_path = below.can_finish(tread - 1, frame, treads, trials)
    and is_possible(below.window(next.top), tread, frame, treads, trials)
  claim is_on_a_path

  prove every laid: List<Row>, whole: List<Row> {
    if is_layout(laid, frame, tread - 1)
        and below.sums_up(laid, trials)
        and is_layout(whole, frame, treads)
        and next.describes(whole, tread, trials) {
      is_on_a_path
    }
  } by {
    rows_join(laid, below, next, whole, trials)
  }
}

proof fn level_is_possible(
  levels: [List<Fork>],
  partials: [Set<Partial>],
  level: Int,
  frame: Frame,
  trials: [Trial],
) {
  spec treads = levels.size - 1

  require are_built_from(levels, partials, frame, trials) and 0 <= level <= treads
  require lead_down(partials, frame, trials) and lead_up(levels, 1)

  claim if level > 0 {
    every at in 0..partials[level].size {
      partials[level].key_at(at).can_finish(level, frame, treads, trials)
    }
  }

  claim if level < treads {
    every fork in levels[level] {
      every branch in fork.branches { is_possible(branch.window, level + 1, frame, treads, trials) }
    }
  }

  decreases levels.size - level

  if level == treads {
    prove every partial in partials[level] { partial.can_finish(level, frame, treads, trials) } by {
      top_is_finished(partial, frame, treads, trials)
    }

    return
  }

  level_is_possible(levels, partials, level + 1, frame, trials)
  prove are_forks_of(levels[level], partials, level, frame, trials)
  prove every at, fork in levels[level] {
    every branch in fork.branches {
      partials[level].key_at(at).can_finish(level, frame, treads, trials)
        and is_possible(branch.window, level + 1, frame, treads, trials)
    }
  } by {
    branch_is_possible(
      partials[level].key_at(at),
      partials[level + 1].key_at(branch.to),
      level + 1,
      frame,
      treads,
      trials,
    )
  }
}

proof fn each_window_is_possible(
  levels: [List<Fork>],
  partials: [Set<Partial>],
  frame: Frame,
  trials: [Trial],
) {
  require are_built_from(levels, partials, frame, trials)
  require lead_down(partials, frame, trials) and lead_up(levels, 1)
  claim every i in 0..levels.size - 1 {
    every window: Window {
      if has_window(levels[i], window) {
        is_possible(window, i + 1, frame, levels.size - 1, trials)
      }
    }
  } by {
    level_is_possible(levels, partials, i, frame, trials)
  }
}
