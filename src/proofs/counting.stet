// Why the trellis counts exactly: the paths on from a fork are the layouts that fit the trials and
// go on from some rows that lead to it. Both split up by the next row, and a row has no branch only
// if no such layout has it.
part of deduction

// They run from the hall to partial layouts that explain everything, and miss no layout that fits.
spec fn span_the_stairs(partials: [Set<Partial>], frame: Frame, trials: [Trial]) -> Bool {
  treads = partials.size - 1
  start_in_hall(partials, trials)
    and (every level in partials {
      every partial in level { partial.has_counts(trials) }
    })
    and (every partial in partials[treads] { partial.explains_all(trials) })
    and every layout: List<Row> {
      if is_layout(layout, frame, treads) and explains(layout, trials) {
        every tread, level in partials { has_partial(level, layout, tread, trials) }
      }
    }
}

spec fn start_in_hall(partials: [Set<Partial>], trials: [Trial]) -> Bool {
  partials.size > 0 and partials[0].size == 1 and partials[0].key_at(0).is_hall(trials)
}

// There's one branch for each of these rows that extends this partial layout to one of those above.
spec fn Partial.branches_to(
  self,
  branches: [Branch],
  rows: [Row],
  tread: Int,
  trials: [Trial],
  above: Set<Partial>,
) -> Bool {
  (every branch in branches {
    rows.has(branch.window.top)
      and branch.to < above.size
      and branch.window == @window(above.key_at(branch.to).top)
      and above.key_at(branch.to).follows(self, tread, trials)
  })
    and have_distinct_rows(branches)
    and every layout: List<Row> {
      if rows.has(row_at(layout, tread))
          and @describes(layout, tread - 1, trials)
          and (any partial in above { partial.describes(layout, tread, trials) }) {
        has_row(branches, row_at(layout, tread))
      }
    }
}

spec fn has_row(branches: [Branch], row: Row) -> Bool {
  any branch in branches { branch.window.top == row }
}

spec fn have_distinct_rows(branches: [Branch]) -> Bool {
  every j in 0..branches.size {
    every i in 0..j { branches[i].window.top != branches[j].window.top }
  }
}

// Each of these partial layouts has the fork in the same position.
spec fn fork_to(
  below: Set<Partial>,
  forks: [Fork],
  frame: Frame,
  tread: Int,
  trials: [Trial],
  above: Set<Partial>,
) -> Bool {
  forks.size == below.size and every at, fork in forks {
    below.key_at(at).branches_to(fork.branches, frame.rows(), tread, trials, above)
  }
}

spec fn are_forks_of(
  forks: [Fork],
  partials: [Set<Partial>],
  level: Int,
  frame: Frame,
  trials: [Trial],
) -> Bool {
  0 <= level < partials.size - 1
    and fork_to(partials[level], forks, frame, level + 1, trials, partials[level + 1])
}

spec fn are_built_from(
  levels: [List<Fork>],
  partials: [Set<Partial>],
  frame: Frame,
  trials: [Trial],
) -> Bool {
  treads = levels.size - 1
  0 <= treads <= max_treads
    and stay_within(trials, treads)
    and partials.size == levels.size
    and span_the_stairs(partials, frame, trials)
    and levels[treads].size == partials[treads].size
    and every level in 0..treads { are_forks_of(levels[level], partials, level, frame, trials) }
}

// This partial layout has all that matters about the rows in `laid`, for whether a layout fits.
spec fn Partial.sums_up(self, laid: [Row], trials: [Trial]) -> Bool {
  @one_below == row_at(laid, laid.size - 1)
    and @top == row_at(laid, laid.size)
    and @unexplained.size == trials.size
    and every layout: List<Row> {
      if laid.is_prefix_of(layout) {
        explains(layout, trials) == @describes(layout, laid.size, trials)
      }
    }
}

proof fn hall_sums_up(hall: Partial, trials: [Trial]) {
  require hall.is_hall(trials) and hall.has_counts(trials)
  claim hall.sums_up([], trials)
}

proof fn next_sums_up(below: Partial, next: Partial, laid: [Row], trials: [Trial]) {
  require below.sums_up(laid, trials)
    and next.follows(below, laid.size + 1, trials)
    and next.has_counts(trials)
  claim next.sums_up(laid + [next.top], trials)

  prove every layout: List<Row> {
    if (laid + [next.top]).is_prefix_of(layout) {
      below.describes(layout, laid.size, trials) == next.describes(layout, laid.size + 1, trials)
    }
  } by {
    prove window_at(layout, laid.size + 1) == below.window(next.top)
    each_trial_splits(layout, trials, laid.size + 1)
  }
}

// The layouts that go on from `laid` and fit, and in which the steps above it creak this often.
spec fn count_onward(
  laid: [Row],
  frame: Frame,
  treads: Int,
  trials: [Trial],
  steps: [Step],
  creaks: Int,
) -> Int {
  layouts_from(laid, frame, treads - laid.size)
    .count(layout => explains(layout, trials) and creaks_above(layout, steps, laid.size) == creaks)
}

proof fn row_splits_creaks(layout: [Row], laid: [Row], window: Window, steps: [Step]) {
  require (laid + [window.top]).is_prefix_of(layout) and are_steps(steps, layout.size)
  require window.two_below == row_at(laid, laid.size - 1)
  require window.one_below == row_at(laid, laid.size)

  spec tread = laid.size + 1
  claim creaks_above(layout, steps, laid.size)
    == creaks_above(layout, steps, tread) + creaks_onto(tread, window, steps)

  // This is the layout's own window at that tread, so the creaks split as they do for that.
  creaks_split(layout, steps, tread)
}

proof fn splits_by_row(
  partial: Partial,
  laid: [Row],
  frame: Frame,
  treads: Int,
  trials: [Trial],
  steps: [Step],
  creaks: Int,
) {
  require laid.size < treads and are_steps(steps, treads)
  require partial.one_below == row_at(laid, laid.size - 1)
    and partial.top == row_at(laid, laid.size)

  spec tread = laid.size + 1
  claim count_onward(laid, frame, treads, trials, steps, creaks) == frame.rows().sum(
    row => count_onward(
      laid + [row],
      frame,
      treads,
      trials,
      steps,
      creaks - creaks_onto(tread, partial.window(row), steps),
    )
  )

  beams.count_by_rows(
    laid,
    frame,
    treads - laid.size,
    layout => explains(layout, trials) and creaks_above(layout, steps, laid.size) == creaks,
  )
  prove every row in frame.rows() {
    layouts_from(laid + [row], frame, treads - tread).count(
      layout => explains(layout, trials) and creaks_above(layout, steps, laid.size) == creaks
    )
      == count_onward(
        laid + [row],
        frame,
        treads,
        trials,
        steps,
        creaks - creaks_onto(tread, partial.window(row), steps),
      )
  } by {
    prove every layout in layouts_from(laid + [row], frame, treads - tread) {
      creaks_above(layout, steps, laid.size)
        == creaks_above(layout, steps, tread) + creaks_onto(tread, partial.window(row), steps)
    } by {
      row_splits_creaks(layout, laid, partial.window(row), steps)
    }
  }
}

proof fn sum_by_rows(branches: [Branch], frame: Frame, count: fn(Row) -> Int) {
  require have_distinct_rows(branches)
    and every branch in branches { frame.rows().has(branch.window.top) }
  claim branches.sum(branch => count(branch.window.top))
    == frame.rows().sum(row => if has_row(branches, row) { count(row) } else { 0 })

  if branches.size > 0 {
    rest = branches[..branches.size - 1]
    top = branches[branches.size - 1].window.top
    sum_by_rows(rest, frame, count)
    if frame.rows().find(top) is some(at) {
      sum_differs_at(
        frame.rows(),
        at,
        row => if has_row(branches, row) { count(row) } else { 0 },
        row => if has_row(rest, row) { count(row) } else { 0 },
      )
    }
  }
}

proof fn counts_onward(
  levels: [List<Fork>],
  partials: [Set<Partial>],
  frame: Frame,
  trials: [Trial],
  laid: [Row],
  at: Int,
  steps: [Step],
  creaks: Int,
) {
  spec treads = levels.size - 1
  spec level = laid.size

  require are_built_from(levels, partials, frame, trials) and are_steps(steps, treads)
  require is_layout(laid, frame, level) and level <= treads and 0 <= at < partials[level].size
  require partials[level].key_at(at).sums_up(laid, trials)

  claim count_paths(levels, level, at, steps, creaks)
    == count_onward(laid, frame, treads, trials, steps, creaks)

  decreases levels.size - laid.size

  partial = partials[level].key_at(at)
  if level == treads {
    prove partial.describes(laid, level, trials)
    return
  }

  prove are_forks_of(levels[level], partials, level, frame, trials)
  branches = levels[level][at].branches
  prove every branch in branches {
    count_paths(
      levels,
      level + 1,
      branch.to,
      steps,
      creaks - creaks_onto(level + 1, branch.window, steps),
    )
      == count_onward(
        laid + [branch.window.top],
        frame,
        treads,
        trials,
        steps,
        creaks - creaks_onto(level + 1, partial.window(branch.window.top), steps),
      )
  } by {
    next_sums_up(partial, partials[level + 1].key_at(branch.to), laid, trials)
    counts_onward(
      levels,
      partials,
      frame,
      trials,
      laid + [branch.window.top],
      branch.to,
      steps,
      creaks - creaks_onto(level + 1, branch.window, steps),
    )
  }

  splits_by_branch(
    partial,
    branches,
    partials[level + 1],
    laid,
    frame,
    treads,
    trials,
    steps,
    creaks,
  )
}

proof fn splits_by_branch(
  partial: Partial,
  branches: [Branch],
  above: Set<Partial>,
  laid: [Row],
  frame: Frame,
  treads: Int,
  trials: [Trial],
  steps: [Step],
  creaks: Int,
) {
  spec tread = laid.size + 1

  require tread <= treads <= max_treads and are_steps(steps, treads)
  require partial.sums_up(laid, trials)
    and partial.branches_to(branches, frame.rows(), tread, trials, above)
  require every layout: List<Row> {
    if goes_on_from(layout, laid, frame, treads - laid.size) and explains(layout, trials) {
      any next in above { next.describes(layout, tread, trials) }
    }
  }

  claim count_onward(laid, frame, treads, trials, steps, creaks) == branches.sum(
    branch => count_onward(
      laid + [branch.window.top],
      frame,
      treads,
      trials,
      steps,
      creaks - creaks_onto(tread, partial.window(branch.window.top), steps),
    )
  )

  splits_by_row(partial, laid, frame, treads, trials, steps, creaks)
  sum_by_rows(
    branches,
    frame,
    row => count_onward(
      laid + [row],
      frame,
      treads,
      trials,
      steps,
      creaks - creaks_onto(tread, partial.window(row), steps),
    ),
  )
  prove every row in frame.rows() {
    if not has_row(branches, row) {
      count_onward(
        laid + [row],
        frame,
        treads,
        trials,
        steps,
        creaks - creaks_onto(tread, partial.window(row), steps),
      ) == 0
    }
  } by {
    prove every layout in layouts_from(laid + [row], frame, treads - tread) {
      not explains(layout, trials)
    } by {
      prove row_at(layout, tread) == row and goes_on_from(layout, laid, frame, treads - laid.size)
    }
  }
}

proof fn has_each_layout(
  levels: [List<Fork>],
  partials: [Set<Partial>],
  frame: Frame,
  trials: [Trial],
) {
  require are_built_from(levels, partials, frame, trials)

  spec layouts = layouts_from([], frame, levels.size - 1).filter(layout => explains(layout, trials))
  claim trellis.are_joined(levels) and trellis.stand_for(levels, layouts)

  hall_sums_up(partials[0].key_at(0), trials)
  prove every steps: List<Step>, creaks: Int {
    if are_steps(steps, levels.size - 1) {
      count_paths(levels, 0, 0, steps, creaks)
        == layouts.count(layout => steps.count(step => shares_beam(layout, step)) == creaks)
    }
  } by {
    counts_onward(levels, partials, frame, trials, [], 0, steps, creaks)
    prove every layout in layouts_from([], frame, levels.size - 1) {
      creaks_above(layout, steps, 0) == steps.count(step => shares_beam(layout, step))
    }
  }
}
