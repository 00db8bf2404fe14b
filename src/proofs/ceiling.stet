// Why a ceiling is never too low: a branch is only left out if one of the climb's steps creaks on
// it.
part of ceiling

spec fn silent_along(trellis: Trellis, branches: [Branch], level: Int, steps: [Step]) -> Int {
  branches.sum(
    branch => count_paths(
      trellis.levels,
      level + 1,
      branch.to,
      steps,
      0 - creaks_onto(level + 1, branch.window, steps),
    )
  )
}

// A branch that creaks has no silent paths, and any other passes them all on to its fork.
proof fn one_more_branch(
  trellis: Trellis,
  above: [Int],
  paths: Int,
  branches: [Branch],
  i: Int,
  level: Int,
  arriving: [Step],
) {
  require paths >= 0 and 0 <= i < branches.size and branches[i].to < above.size
  require every step in arriving { step.upper_tread() == level + 1 }

  spec branch = branches[i]
  spec is_quiet = arriving.count(step => branch.window.creaks(step)) == 0
  spec after = above.with_item_at(branch.to, above[branch.to] + paths)
  claim every whole: List<Step> {
    if are_among(arriving, whole) {
      paths * silent_along(trellis, branches[..i + 1], level, whole)
          - paths * silent_along(trellis, branches[..i], level, whole)
        <= if is_quiet {
          silent_through(trellis, after, level + 1, whole)
            - silent_through(trellis, above, level + 1, whole)
        } else {
          0
        }
    }
  } by {
    prove if not is_quiet { creaks_onto(level + 1, branch.window, whole) > 0 }
  }
}

spec fn gathered(fork: Fork, arriving: [Step], above: [Int]) -> Int {
  fork.branches.sum(branch => gathered_along(branch, arriving, above))
}

spec fn gathered_along(branch: Branch, arriving: [Step], above: [Int]) -> Int {
  if branch.to < above.size and arriving.count(step => branch.window.creaks(step)) == 0 {
    above[branch.to]
  } else {
    0
  }
}

proof fn gathers_at_most(fork: Fork, arriving: [Step], above: [Int], most: Int) {
  require most >= 0 and every paths in above { 0 <= paths <= most }
  claim 0 <= gathered(fork, arriving, above) <= row_choices * most

  sum_bounds(fork.branches, branch => gathered_along(branch, arriving, above), 0, most)
}

proof fn gathers_enough(
  trellis: Trellis,
  above: [Int],
  level: Int,
  at: Int,
  steps: [Step],
  whole: [Step],
) {
  require level >= 0
    and are_departures(trellis, above, level + 1)
    and 0 <= at < trellis.levels[level].size
  require are_among(steps, whole) and are_ceilings(trellis, above, level + 1, whole)

  spec arriving = steps.filter(step => step.upper_tread() == level + 1)
  claim count_paths(trellis.levels, level, at, whole, 0)
    <= gathered(trellis.levels[level][at], arriving, above)

  prove every branch in trellis.levels[level][at].branches {
    count_paths(
      trellis.levels,
      level + 1,
      branch.to,
      whole,
      0 - creaks_onto(level + 1, branch.window, whole),
    ) <= gathered_along(branch, arriving, above)
  } by {
    prove if arriving.count(step => branch.window.creaks(step)) > 0 {
      creaks_onto(level + 1, branch.window, whole) > 0
    }
  }
}
