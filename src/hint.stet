// Chooses a trial that says the most about the best route.
import ./beams { Row, count_giving, creaks_along }
import ./route { Route }
import ./share { Share }
import ./stride { Board, Step, comes_first, is_climb, is_run, max_run_boards, steps_along }
import ./trellis { Trellis }

part proofs/hint

// `shares` has the share of the ways for each total, from 0 creaks up.
pub type Hint = trial(run: List<Board>, shares: List<Share>) | needless | too_late

pub fn advise(trellis: Trellis, trials_left: Int) -> Hint {
  proved require trellis.treads() >= 2
  claim result.suits(route.best(trellis), trellis.layouts, trials_left)
  claim if result is :trial(run, _) { is_run(run, trellis.treads()) }

  // Unless every climb is sure to creak, the total can't be told in advance.
  claim if result is :trial(run, _) and route.best(trellis).odds.part > 0 {
    is_in_doubt(trellis.layouts, run)
  }

  best = route.best(trellis)
  if best.odds.part == best.odds.whole { return :needless }
  if trials_left == 0 { return :too_late }

  proof has_a_run(best, trellis.layouts, trellis.treads())
  run = most_telling(runs_along(best.climb), trellis)
  tally = trellis.tally(steps_along(run))
  proof tallies_alike(trellis.layouts, run)
  proof leaves_doubt(run, best, trellis.layouts, trellis.treads())
  :trial(run, tally.map(part => Share { part, whole: best.odds.whole }))
}

// This is the hint for this route. A trial comes with the exact share of each total.
pub spec fn Hint.suits(self, best: Route, layouts: [List<Row>], trials_left: Int) -> Bool {
  is_sure = best.odds.part == best.odds.whole
  match self {
    :needless => is_sure
    :too_late => not is_sure and trials_left == 0
    :trial(run, shares) => not is_sure
      and trials_left != 0
      and is_most_telling(run, best.climb, layouts)
      and shares.size == 5
      and every total, odds in shares {
        odds.part == count_with_total(layouts, run, total) and odds.whole == layouts.size
      }
  }
}

spec fn is_most_telling(run: [Board], climb: [Board], layouts: [List<Row>]) -> Bool {
  is_along(run, climb) and every other: List<Board> {
    if is_along(other, climb) { not beats(other, run, layouts) }
  }
}

spec fn beats(run: [Board], other: [Board], layouts: [List<Row>]) -> Bool {
  commonest(layouts, run) < commonest(layouts, other)
    or (commonest(layouts, run) == commonest(layouts, other) and comes_first(run, other))
}

// It's as long as a trial may be, and takes only this climb's steps, up or down.
spec fn is_along(run: [Board], climb: [Board]) -> Bool {
  2 <= run.size <= 5 and every i in 1..run.size { are_neighbors(run[i - 1], run[i], climb) }
}

spec fn are_neighbors(one: Board, other: Board, climb: [Board]) -> Bool {
  any i in 1..climb.size {
    (climb[i - 1] == one and climb[i] == other) or (climb[i - 1] == other and climb[i] == one)
  }
}

spec fn count_with_total(layouts: [List<Row>], run: [Board], total: Int) -> Int {
  layouts.count(layout => creaks_along(layout, run) == total)
}

// The number of layouts that give this run's commonest total.
spec fn commonest(layouts: [List<Row>], run: [Board]) -> Int {
  low = max(count_with_total(layouts, run, 0), count_with_total(layouts, run, 1))
  high = max(count_with_total(layouts, run, 3), count_with_total(layouts, run, 4))
  max(max(low, high), count_with_total(layouts, run, 2))
}

// Two of the layouts give this run different totals.
pub spec fn is_in_doubt(layouts: [List<Row>], run: [Board]) -> Bool {
  any one in layouts {
    any other in layouts { creaks_along(one, run) != creaks_along(other, run) }
  }
}

fn runs_along(climb: [Board]) -> List<List<Board>> {
  claim every run: List<Board> { result.has(run) == is_along(run, climb) }

  steps = steps_both_ways(climb)
  var longest: List<List<Board>> = steps.map(step => [step.from, step.to])

  var runs = copy longest
  for size in 2..max_run_boards {
    invariant every run: List<Board> {
      longest.has(run) == (is_along(run, climb) and run.size == size)
    }

    invariant every run: List<Board> {
      runs.has(run) == (is_along(run, climb) and run.size <= size)
    }

    longer = lengthen_all(longest, steps)
    proof has_longer_runs(longest, longer, steps, climb, size)
    longest = longer
    runs.extend(longest)
  }

  runs
}

fn steps_both_ways(climb: [Board]) -> List<Step> {
  claim every step: Step { result.has(step) == are_neighbors(step.from, step.to, climb) }

  steps = steps_along(climb)
  steps + steps.map(step => step.reversed())
}

fn lengthen_all(runs: [List<Board>], steps: [Step]) -> List<List<Board>> {
  claim are_lengthened(result, runs, steps)

  runs.flat_map(run => lengthen(run, steps))
}

fn lengthen(run: [Board], steps: [Step]) -> List<List<Board>> {
  claim every longer in result {
    any step in steps { run.last() == step.from and longer == run + [step.to] }
  }

  claim every step in steps {
    if run.last() == step.from { result.has(run + [step.to]) }
  }

  steps.filter(step => run.last() == step.from).map(step => run + [step.to])
}

// Returns the run whose commonest total occurs in the fewest ways.
fn most_telling(runs: [List<Board>], trellis: Trellis) -> List<Board> {
  proved require runs.size > 0 and every run in runs { is_run(run, trellis.treads()) }
  claim runs.has(result) and every run in runs { not beats(run, result, trellis.layouts) }

  var counted = Map<List<Step>, Int>()
  var leader = runs[0], fewest = count_commonest(leader, trellis, edit counted)
  for at, run in runs {
    invariant are_counted_right(counted, trellis)
      and runs.has(leader)
      and fewest == commonest(trellis.layouts, leader)
    invariant every i in 0..at { not beats(runs[i], leader, trellis.layouts) }

    count = count_commonest(run, trellis, edit counted)
    if count < fewest or (count == fewest and stride.wins_tie(run, leader)) {
      prove every i in 0..at { not beats(runs[i], run, trellis.layouts) } by {
        stride.ties_are_ordered(runs[i], run, leader)
      }

      (leader, fewest) = (run, count)
    }
  }

  leader
}

// Most runs take the same steps as another, in a different order, so they share one count.
fn count_commonest(run: [Board], trellis: Trellis, edit counted: Map<List<Step>, Int>) -> Int {
  proved require is_run(run, trellis.treads()) and are_counted_right(counted, trellis)
  claim result == commonest(trellis.layouts, run) and are_counted_right(counted, trellis)

  steps = steps_along(run).map(step => step.upward()).sorted_by(step => step.to.tread)
  proof order_is_ignored(trellis.layouts, run, steps)
  if counted.get(steps) is some(known) { return known }

  count = trellis.tally(steps).max() else never
  prove count == commonest_over(trellis.layouts, steps)
  counted[steps] = count
  count
}
