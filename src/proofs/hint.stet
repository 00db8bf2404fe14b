// Why no run is missed, why runs can share a count, and why the one that's chosen is in doubt.
part of hint

spec fn are_lengthened(longer: [List<Board>], runs: [List<Board>], steps: [Step]) -> Bool {
  (every next in longer {
    any run in runs {
      any step in steps { run.last() == step.from and next == run + [step.to] }
    }
  })
    and every run in runs {
      every step in steps {
        if run.last() == step.from { longer.has(run + [step.to]) }
      }
    }
}

proof fn has_longer_runs(
  runs: [List<Board>],
  longer: [List<Board>],
  steps: [Step],
  climb: [Board],
  size: Int,
) {
  require 2 <= size < 5 and are_lengthened(longer, runs, steps)
  require every step: Step { steps.has(step) == are_neighbors(step.from, step.to, climb) }
  require every run: List<Board> { runs.has(run) == (is_along(run, climb) and run.size == size) }
  claim every run: List<Board> {
    longer.has(run) == (is_along(run, climb) and run.size == size + 1)
  } by {
    if is_along(run, climb) and run.size == size + 1 {
      prove runs.has(run[..size]) and steps.has(Step { from: run[size - 1], to: run[size] })
    }
  }
}

proof fn tallies_alike(layouts: [List<Row>], run: [Board]) {
  require run.size <= 5
  claim every total in 0..5 {
    count_giving(layouts, steps_along(run), total) == count_with_total(layouts, run, total)
  } by {
    beams.steps_count_alike(layouts, run, steps_along(run), total)
  }
}

spec fn commonest_over(layouts: [List<Row>], steps: [Step]) -> Int {
  low = max(count_giving(layouts, steps, 0), count_giving(layouts, steps, 1))
  high = max(count_giving(layouts, steps, 3), count_giving(layouts, steps, 4))
  max(max(low, high), count_giving(layouts, steps, 2))
}

spec fn are_counted_right(counted: Map<List<Step>, Int>, trellis: Trellis) -> Bool {
  every steps, count in counted { count == commonest_over(trellis.layouts, steps) }
}

proof fn order_is_ignored(layouts: [List<Row>], run: [Board], steps: [Step]) {
  require run.size <= 5 and is_permutation(steps, steps_along(run).map(step => step.upward()))
  claim commonest_over(layouts, steps) == commonest(layouts, run)

  tallies_alike(layouts, run)
  prove every layout in layouts {
    steps.count(step => beams.shares_beam(layout, step))
      == steps_along(run).count(step => beams.shares_beam(layout, step))
  }

  prove every total in 0..5 {
    count_giving(layouts, steps, total) == count_giving(layouts, steps_along(run), total)
  }
}

// A route that could creak has a step, and any run along it may be walked.
proof fn has_a_run(best: Route, layouts: [List<Row>], treads: Int) {
  require best.is_best(layouts, treads) and best.odds.part < best.odds.whole
  claim best.climb.size >= 2 and is_along(best.climb[..2], best.climb)
  claim every run: List<Board> {
    if is_along(run, best.climb) { is_run(run, treads) }
  }
}

// A gamble has a step that creaks in some ways and not in others, and this run tells as much.
proof fn leaves_doubt(run: [Board], best: Route, layouts: [List<Row>], treads: Int) {
  require best.is_best(layouts, treads) and best.odds.part < best.odds.whole
  require is_most_telling(run, best.climb, layouts)
  claim if best.odds.part > 0 { is_in_doubt(layouts, run) }

  climb = best.climb
  quiet = layouts.first_where(layout => beams.is_silent(layout, climb)) else return
  loud = layouts.first_where(layout => not beams.is_silent(layout, climb)) else return
  prove every i in 1..climb.size {
    if beams.beam_at(loud, climb[i - 1]) == beams.beam_at(loud, climb[i]) {
      commonest(layouts, run) < layouts.size
    }
  } by {
    pair = climb[i - 1..i + 1]
    prove creaks_along(quiet, pair) == 0 and creaks_along(loud, pair) == 1
    doubt_splits_layouts(layouts, pair)
  }

  // The run's commonest total is no commoner than that step's, so some way gives it another.
  doubt_splits_layouts(layouts, run)
}

proof fn doubt_splits_layouts(layouts: [List<Row>], run: [Board]) {
  require run.size <= 5 and layouts.size > 0
  claim is_in_doubt(layouts, run) == (commonest(layouts, run) < layouts.size)

  if is_in_doubt(layouts, run) {
    prove every total in 0..5 { count_with_total(layouts, run, total) < layouts.size }
  }
}
