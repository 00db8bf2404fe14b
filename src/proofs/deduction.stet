// Why no layout that fits the trials is ruled out: it has a link in each layer of the sweep up, and
// each of those leads to the next, so the sweep down keeps them all.
part of deduction

// This is the partial layout that the layout is merged into, once `tread` has been laid.
spec fn Partial.describes(self, layout: [Row], tread: Int, trials: [Trial]) -> Bool {
  @one_below == row_at(layout, tread - 1)
    and @top == row_at(layout, tread)
    and @unexplained == trials.map(trial => creaks_above(layout, trial.steps, tread))
}

spec fn has_partial(partials: [Partial], layout: [Row], tread: Int, trials: [Trial]) -> Bool {
  any partial in partials { partial.describes(layout, tread, trials) }
}

spec fn has_link(links: [Link], layout: [Row], tread: Int, trials: [Trial]) -> Bool {
  any link in links {
    link.from.describes(layout, tread - 1, trials) and link.to.describes(layout, tread, trials)
  }
}

spec fn has_path(layers: [List<Link>], layout: [Row], trials: [Trial]) -> Bool {
  every i, links in layers { has_link(links, layout, i + 1, trials) }
}

proof fn each_trial_splits(layout: [Row], trials: [Trial], tread: Int) {
  claim every trial in trials {
    creaks_above(layout, trial.steps, tread - 1)
      == creaks_above(layout, trial.steps, tread) + trial.steps.count(
        step => step.upper_tread() == tread and window_at(layout, tread).creaks(step)
      )
  } by {
    creaks_split(layout, trial.steps, tread)
  }
}
