// Why each window that's kept is in a layout that fits the trials: after both sweeps, its link
// leads down to the hall and up to the landing, and the rows along that chain of links are such a
// layout.
part of deduction

spec fn Partial.is_hall(self, trials: [Trial]) -> Bool {
  @one_below == no_row
    and @top == no_row
    and every i, trial in trials { @unexplained.get(i) == trial.creaks }
}

spec fn Partial.has_counts(self, trials: [Trial]) -> Bool {
  @unexplained.size == trials.size and every creaks in @unexplained { creaks >= 0 }
}

spec fn Partial.explains_all(self, trials: [Trial]) -> Bool {
  every i in 0..trials.size { @unexplained.get(i) == 0 }
}

// This partial layout is `below` with one more tread, less the creaks that the tread explains.
spec fn Partial.follows(self, below: Partial, tread: Int, trials: [Trial]) -> Bool {
  window = below.window(@top)
  @one_below == below.top and every i, trial in trials {
    @unexplained.get(i) is some(after)
      and below.unexplained.get(i) is some(before)
      and before
        == after + trial.steps.count(step => step.upper_tread() == tread and window.creaks(step))
  }
}

spec fn Link.is_laid_right(self, frame: Frame, tread: Int, trials: [Trial]) -> Bool {
  frame.allows(@to.top)
    and @to.has_counts(trials)
    and @to.follows(@from, tread, trials)
    and if stay_within(trials, tread) { @to.explains_all(trials) }
}

spec fn are_laid_right(layers: [List<Link>], frame: Frame, trials: [Trial]) -> Bool {
  every i, links in layers {
    every link in links { link.is_laid_right(frame, i + 1, trials) }
  }
}

spec fn are_kept_from(kept: [List<Link>], layers: [List<Link>]) -> Bool {
  kept.size == layers.size and every i, links in kept {
    every link in links { layers[i].has(link) }
  }
}

spec fn Partial.is_reached(self, layers: [List<Link>], tread: Int, trials: [Trial]) -> Bool {
  if 1 <= tread <= layers.size {
    any link in layers[tread - 1] { link.to == self }
  } else {
    @is_hall(trials)
  }
}

spec fn lead_down(layers: [List<Link>], trials: [Trial]) -> Bool {
  every i, links in layers {
    every link in links { link.from.is_reached(layers, i, trials) }
  }
}

// From this tread up, no link is a dead end.
spec fn lead_up(layers: [List<Link>], tread: Int) -> Bool {
  every i in max(tread, 1)..layers.size {
    every link in layers[i - 1] {
      any next in layers[i] { next.from == link.to }
    }
  }
}

// One link for each tread from the hall up, each starting where the last one ended.
spec fn is_chain(chain: [Link], frame: Frame, trials: [Trial]) -> Bool {
  chain.size > 0
    and chain[0].from.is_hall(trials)
    and (every i in 1..chain.size { chain[i - 1].to == chain[i].from })
    and every i, link in chain { link.is_laid_right(frame, i + 1, trials) }
}

// A chain that ends with `link`, which is in the layer `at`.
spec fn chain_to(layers: [List<Link>], at: Int, link: Link) -> [Link] {
  if not (1 <= at <= layers.size) { return [link] }
  below = layers[at - 1].first_where(each => each.to == link.from) else return [link]
  chain_to(layers, at - 1, below) + [link]
}

proof fn reaches_hall(layers: [List<Link>], at: Int, link: Link, frame: Frame, trials: [Trial]) {
  require are_laid_right(layers, frame, trials) and lead_down(layers, trials)
  require 0 <= at < layers.size and layers[at].has(link)

  spec chain = chain_to(layers, at, link)
  claim is_chain(chain, frame, trials) and chain.size == at + 1 and chain[at] == link

  if at > 0 and layers[at - 1].first_where(each => each.to == link.from) is some(below) {
    reaches_hall(layers, at - 1, below, frame, trials)
  }
}

// This chain, carried on to the top tread.
spec fn completed(layers: [List<Link>], chain: [Link]) -> [Link] {
  decreases max(layers.size - chain.size, 0)

  if not (1 <= chain.size < layers.size) { return chain }
  next =
    layers[chain.size].first_where(each => each.from == chain[chain.size - 1].to) else return chain
  completed(layers, chain + [next])
}

proof fn reaches_landing(layers: [List<Link>], chain: [Link], frame: Frame, trials: [Trial]) {
  require are_laid_right(layers, frame, trials) and lead_up(layers, 1)
  require is_chain(chain, frame, trials) and chain.size <= layers.size
  require layers[chain.size - 1].has(chain[chain.size - 1])

  spec whole = completed(layers, chain)
  claim is_chain(whole, frame, trials) and whole.size == layers.size and chain.is_prefix_of(whole)

  decreases layers.size - chain.size

  if chain.size < layers.size
      and layers[chain.size].first_where(each => each.from == chain[chain.size - 1].to)
        is some(next) {
    reaches_landing(layers, chain + [next], frame, trials)
  }
}

spec fn rows_along(chain: [Link]) -> [Row] { chain.map(link => link.to.top) }

proof fn chain_has_window(chain: [Link], at: Int, frame: Frame, trials: [Trial]) {
  require is_chain(chain, frame, trials) and 0 <= at < chain.size
  claim window_at(rows_along(chain), at + 1) == chain[at].from.window(chain[at].to.top)
}

// Nothing is unexplained at the top, so what's unexplained lower down is just the creaks above.
proof fn chain_adds_up(chain: [Link], at: Int, trial: Int, frame: Frame, trials: [Trial]) {
  require is_chain(chain, frame, trials) and stay_within(trials, chain.size)
  require 0 <= at < chain.size and 0 <= trial < trials.size
  claim chain[at].from.unexplained.get(trial) is some(creaks)
    and creaks == creaks_above(rows_along(chain), trials[trial].steps, at)
  decreases chain.size - at

  chain_has_window(chain, at, frame, trials)
  creaks_split(rows_along(chain), trials[trial].steps, at + 1)
  if at + 1 < chain.size { chain_adds_up(chain, at + 1, trial, frame, trials) }
}

proof fn chain_fits(chain: [Link], frame: Frame, trials: [Trial]) {
  require is_chain(chain, frame, trials) and stay_within(trials, chain.size)
  claim is_layout(rows_along(chain), frame, chain.size) and explains(rows_along(chain), trials)

  prove every i, trial in trials {
    trial.creaks == creaks_above(rows_along(chain), trial.steps, 0)
  } by {
    chain_adds_up(chain, 0, i, frame, trials)
  }
}

proof fn link_is_possible(
  layers: [List<Link>],
  at: Int,
  link: Link,
  frame: Frame,
  trials: [Trial],
) {
  require are_laid_right(layers, frame, trials) and lead_down(layers, trials) and lead_up(layers, 1)
  require stay_within(trials, layers.size)
  require 0 <= at < layers.size and layers[at].has(link)
  claim is_possible(link.from.window(link.to.top), at + 1, frame, layers.size, trials)

  lower = chain_to(layers, at, link)
  chain = completed(layers, lower)
  reaches_hall(layers, at, link, frame, trials)
  reaches_landing(layers, lower, frame, trials)
  chain_fits(chain, frame, trials)
  chain_has_window(chain, at, frame, trials)
}

proof fn each_link_is_possible(layers: [List<Link>], frame: Frame, trials: [Trial]) {
  require are_laid_right(layers, frame, trials) and lead_down(layers, trials) and lead_up(layers, 1)
  claim every i, links in layers {
    every link in links {
      if stay_within(trials, layers.size) {
        is_possible(link.from.window(link.to.top), i + 1, frame, layers.size, trials)
      }
    }
  } by {
    link_is_possible(layers, i, link, frame, trials)
  }
}
