// The arithmetic of the ceilings by which route.stet gives up on a climb. Nothing else uses it, and
// no number from here is shown to the player.
//
// A climb is cut at some level of the trellis. Its *arrivals* count the silent paths from the hall
// to each fork there, and its *departures* those from each fork to the top. Both may leave out some
// of the climb's steps, so joining them gives a count that can be too high, but never too low.
import ./beams { row_choices }
import ./stride { Step }
import ./trellis { Branch, Fork, Trellis, count_paths, fits, max_paths }
import ./window { creaks_onto }

part proofs/ceiling

// Given a number of paths to each fork on a low level, returns how many go on to each fork on a
// high one, with no creak from these steps.
pub fn carry_up(
  trellis: Trellis,
  take paths: List<Int>,
  low: Size,
  high: Size,
  steps: [Step],
) -> List<Int> {
  proved require low <= high <= trellis.treads() and are_arrivals(trellis, paths, low)
  claim are_arrivals(trellis, result, high)
  claim every whole: List<Step> {
    if are_among(steps, whole) {
      silent_through(trellis, old paths, low, whole) <= silent_through(trellis, result, high, whole)
    }
  }

  for level in low..high { paths = spread_level(trellis, paths, level, steps) }

  paths
}

fn spread_level(trellis: Trellis, paths: [Int], level: Size, steps: [Step]) -> List<Int> {
  proved require level < trellis.treads() and are_arrivals(trellis, paths, level)
  claim are_arrivals(trellis, result, level + 1)
  claim every whole: List<Step> {
    if are_among(steps, whole) {
      silent_through(trellis, paths, level, whole)
        <= silent_through(trellis, result, level + 1, whole)
    }
  }

  proof fits(level)
  arriving = steps.filter(step => step.upper_tread() == level + 1)
  var above = List.filled(trellis.levels[level + 1].size, 0)
  for at, count in paths {
    invariant above.size == trellis.levels[level + 1].size
      and are_counts(above)
      and above.sum() <= row_choices * paths[..at].sum()
    invariant every whole: List<Step> {
      if are_among(steps, whole) {
        silent_through(trellis, paths[..at], level, whole)
          <= silent_through(trellis, above, level + 1, whole)
      }
    }

    prove paths[..at].sum() + count <= paths.sum()
    if count > 0 { spread(trellis, count, level, at, arriving, edit above) }
  }

  above
}

fn spread(
  trellis: Trellis,
  paths: Int,
  level: Size,
  at: Size,
  arriving: [Step],
  edit above: [Int],
) {
  proved require level < trellis.treads()
    and at < trellis.levels[level].size
    and above.size == trellis.levels[level + 1].size
  proved require every step in arriving { step.upper_tread() == level + 1 }
  proved require are_counts(above)
    and 0 <= paths <= max_paths
    and above.sum() <= row_choices * max_paths
  claim are_counts(above) and above.sum() <= (old above).sum() + row_choices * paths
  claim every whole: List<Step> {
    if are_among(arriving, whole) {
      silent_through(trellis, old above, level + 1, whole)
          + paths * count_paths(trellis.levels, level, at, whole, 0)
        <= silent_through(trellis, above, level + 1, whole)
    }
  }

  branches = trellis.levels[level][at].branches
  for i, branch in branches {
    invariant are_counts(above) and above.sum() <= (old above).sum() + i * paths
    invariant every whole: List<Step> {
      if are_among(arriving, whole) {
        silent_through(trellis, old above, level + 1, whole)
            + paths * silent_along(trellis, branches[..i], level, whole)
          <= silent_through(trellis, above, level + 1, whole)
      }
    }

    proof one_more_branch(trellis, above, paths, branches, i, level, arriving)
    if branch.creaks(arriving) == 0 { above[branch.to] += paths }
  }
}

// Given a number of paths on from each fork on a high level, returns how many there are from each
// fork on a low one, with no creak from these steps.
pub fn carry_down(
  trellis: Trellis,
  take paths: List<Int>,
  high: Size,
  low: Size,
  steps: [Step],
) -> List<Int> {
  proved require low <= high and are_departures(trellis, paths, high)
  claim are_departures(trellis, result, low)
  claim every whole: List<Step> {
    if are_among(steps, whole) and are_ceilings(trellis, old paths, high, whole) {
      are_ceilings(trellis, result, low, whole)
    }
  }

  for level in reverse low..high { paths = gather_level(trellis, paths, level, steps) }

  paths
}

fn gather_level(trellis: Trellis, above: [Int], level: Size, steps: [Step]) -> List<Int> {
  proved require are_departures(trellis, above, level + 1)
  claim are_departures(trellis, result, level)
  claim every whole: List<Step> {
    if are_among(steps, whole) and are_ceilings(trellis, above, level + 1, whole) {
      are_ceilings(trellis, result, level, whole)
    }
  } by {
    prove every at in 0..result.size {
      count_paths(trellis.levels, level, at, whole, 0) <= result[at]
    } by {
      gathers_enough(trellis, above, level, at, steps, whole)
    }
  }

  proof fits(trellis.treads() - level)
  arriving = steps.filter(step => step.upper_tread() == level + 1)
  prove every fork in trellis.levels[level] {
    0 <= gathered(fork, arriving, above) <= row_choices.power(trellis.treads() - level)
  } by {
    gathers_at_most(fork, arriving, above, row_choices.power(trellis.treads() - level - 1))
  }

  trellis.levels[level].map(fork => gather(fork, arriving, above))
}

fn gather(fork: Fork, arriving: [Step], above: [Int]) -> Int {
  proved require every branch in fork.branches { branch.to < above.size }
  proved require every paths in above { 0 <= paths <= max_paths }
  claim result == gathered(fork, arriving, above)

  fork.branches.sum(branch => if branch.creaks(arriving) == 0 { above[branch.to] } else { 0 })
}

// Given the paths to each fork on a level, and those on from it, counts the whole paths.
pub fn join(trellis: Trellis, arrivals: [Int], departures: [Int], level: Size) -> Int {
  proved require are_arrivals(trellis, arrivals, level)
    and are_departures(trellis, departures, level)
  claim every whole: List<Step> {
    if are_ceilings(trellis, departures, level, whole) {
      silent_through(trellis, arrivals, level, whole) <= result
    }
  }

  spec most = row_choices.power(trellis.treads() - level)
  proof fits(trellis.treads())
  proof power_of_sum(row_choices, level, trellis.treads() - level)
  var total = 0
  for at in 0..trellis.levels[level].size {
    invariant 0 <= total <= arrivals[..at].sum() * most
    invariant every whole: List<Step> {
      if are_ceilings(trellis, departures, level, whole) {
        silent_through(trellis, arrivals[..at], level, whole) <= total
      }
    }

    prove arrivals[..at].sum() + arrivals[at] <= row_choices.power(level)
    prove 0 <= arrivals[at] * departures[at] <= arrivals[at] * most
    prove (arrivals[..at].sum() + arrivals[at]) * most <= row_choices.power(level) * most
    total += arrivals[at] * departures[at]
  }

  total
}

pub spec fn are_among(steps: [Step], whole: [Step]) -> Bool {
  every step in steps { whole.has(step) }
}

spec fn are_counts(paths: [Int]) -> Bool {
  every count in paths { count >= 0 }
}

// These could be numbers of paths from the hall to each fork on this level.
pub spec fn are_arrivals(trellis: Trellis, paths: [Int], level: Int) -> Bool {
  0 <= level < trellis.levels.size
    and paths.size == trellis.levels[level].size
    and are_counts(paths)
    and paths.sum() <= row_choices.power(level)
}

// These could be numbers of paths from each fork on this level to the top.
pub spec fn are_departures(trellis: Trellis, paths: [Int], level: Int) -> Bool {
  0 <= level < trellis.levels.size
    and paths.size == trellis.levels[level].size
    and every count in paths {
      0 <= count <= row_choices.power(trellis.levels.size - 1 - level)
    }
}

// No fork on this level has more paths onward than this on which the steps are silent.
pub spec fn are_ceilings(trellis: Trellis, paths: [Int], level: Int, steps: [Step]) -> Bool {
  every at, count in paths { count_paths(trellis.levels, level, at, steps, 0) <= count }
}

// The number of ways to finish these paths, with no more creaks from these steps.
pub spec fn silent_through(trellis: Trellis, arrivals: [Int], level: Int, steps: [Step]) -> Int {
  claim if are_counts(arrivals) { result >= 0 }

  if arrivals.size == 0 { return 0 }
  at = arrivals.size - 1
  silent_through(trellis, arrivals[..at], level, steps)
    + arrivals[at] * count_paths(trellis.levels, level, at, steps, 0)
}
