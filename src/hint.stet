// Chooses a trial that says the most about the best route.
import ./route
import ./share { Share }
import ./stride { Board, Step, max_run_boards }
import ./trellis { Tally, Trellis }

// `shares` has the share of the ways for each total, from 0 creaks up.
pub type Hint = trial(run: List<Board>, shares: List<Share>) | needless | too_late

pub fn advise(ways: Trellis, trials_left: Int) -> Hint {
  best = route.best(ways)
  if best.odds.part == best.odds.whole { return :needless }
  if trials_left == 0 { return :too_late }

  run = most_telling(runs_along(best.climb), ways)
  tally = ways.tally(stride.steps_along(run))
  :trial(run, tally.map(part => Share { part, whole: best.odds.whole }))
}

// Returns every run that takes only this climb's steps, up or down.
fn runs_along(climb: [Board]) -> List<List<Board>> {
  steps = stride.steps_along(climb).flat_map(step => [step, step.reversed()])
  var longest: List<List<Board>> = steps.map(step => [step.from, step.to])
  var runs = copy longest
  for _ in 2..max_run_boards {
    longest = longest.flat_map(run => lengthen(run, steps))
    runs.extend(longest)
  }

  runs
}

fn lengthen(run: [Board], steps: [Step]) -> List<List<Board>> {
  steps.filter(step => run.last() == step.from).map(step => run + [step.to])
}

// Returns the run whose commonest total occurs in the fewest ways.
fn most_telling(runs: [List<Board>], ways: Trellis) -> List<Board> {
  var counted = Map<List<Step>, Int>()
  var leader = runs[0], fewest = count_commonest(leader, ways, edit counted)
  for run in runs {
    commonest = count_commonest(run, ways, edit counted)
    if commonest < fewest or (commonest == fewest and stride.wins_tie(run, leader)) {
      (leader, fewest) = (run, commonest)
    }
  }

  leader
}

// Most runs take the same steps as another, in a different order, so they share one count.
fn count_commonest(run: [Board], ways: Trellis, edit counted: Map<List<Step>, Int>) -> Int {
  steps = stride.steps_along(run).map(step => step.upward()).sorted_by(step => step.to.tread)
  counted.get_or_insert_by(steps, () => ways.tally(steps).max() else never)
}
