// Why no layout that fits the trials is ruled out: it has a link in each layer of the sweep up, and
// each of those leads to the next, so the sweep down keeps them all.
part of deduction

pub spec fn creaks_above(layout: [Row], steps: [Step], tread: Int) -> Int {
  steps.count(step => step.upper_tread() > tread and shares_beam(layout, step))
}

// This is the guess that the layout is merged into, once `tread` has been laid.
spec fn Guess.describes(self, layout: [Row], tread: Int, trials: [Trial]) -> Bool {
  @one_below == row_at(layout, tread - 1)
    and @top == row_at(layout, tread)
    and @unexplained == trials.map(trial => creaks_above(layout, trial.steps, tread))
}

spec fn has_guess(guesses: [Guess], layout: [Row], tread: Int, trials: [Trial]) -> Bool {
  any guess in guesses { guess.describes(layout, tread, trials) }
}

spec fn has_link(links: [Link], layout: [Row], tread: Int, trials: [Trial]) -> Bool {
  any link in links {
    link.from.describes(layout, tread - 1, trials) and link.to.describes(layout, tread, trials)
  }
}

spec fn has_path(layers: [List<Link>], layout: [Row], trials: [Trial]) -> Bool {
  every i, links in layers { has_link(links, layout, i + 1, trials) }
}

// The creaks from a tread upward are those that its window shows, and those from above it.
pub proof fn creaks_split(layout: [Row], steps: [Step], tread: Int) {
  require every step in steps { can_reach(step.from, step.to) }
  claim creaks_above(layout, steps, tread - 1)
    == creaks_above(layout, steps, tread)
      + steps.count(step => step.upper_tread() == tread and window_at(layout, tread).creaks(step))

  if steps.size > 0 { creaks_split(layout, steps[..steps.size - 1], tread) }
}

proof fn each_trial_splits(layout: [Row], trials: [Trial], tread: Int) {
  claim every trial in trials {
    creaks_above(layout, trial.steps, tread - 1)
      == creaks_above(layout, trial.steps, tread) + trial.steps.count(
        step => step.upper_tread() == tread and window_at(layout, tread).creaks(step)
      )
  } by {
    creaks_split(layout, trial.steps, tread)
  }
}
