// What a trellis's counts mean, and why they can't overflow: each level multiplies them by six at
// most.
part of trellis

const max_paths = 6.pow(max_treads)

proof fn fits(treads: Int) {
  require 0 <= treads <= max_treads
  claim 6.power(treads) <= max_paths
}

spec fn are_tallies(tallies: [Tally], levels: [List<Fork>], level: Int, steps: [Step]) -> Bool {
  0 <= level < levels.size and tallies.size == levels[level].size and every at in 0..tallies.size {
    every total in 0..max_run_boards {
      tallies[at][total] == count_paths(levels, level, at, steps, total)
    }
  }
}

spec fn Branch.tallied(self, arriving: [Step], above: [Tally], total: Int) -> Int {
  left = total - arriving.count(step => @window.creaks(step))
  if @to < above.size and 0 <= left < max_run_boards { above[@to][left] } else { 0 }
}

proof fn tallies_add_up(
  levels: [List<Fork>],
  level: Int,
  at: Int,
  steps: [Step],
  above: [Tally],
  total: Int,
) {
  require level >= 0 and are_tallies(above, levels, level + 1, steps)
  require 0 <= at < levels[level].size and total < max_run_boards

  spec arriving = steps.filter(step => step.upper_tread() == level + 1)
  claim count_paths(levels, level, at, steps, total)
    == levels[level][at].branches.sum(branch => branch.tallied(arriving, above, total))
}

proof fn paths_are_layouts(ways: Trellis, steps: [Step], creaks: Int) {
  require are_steps(steps, ways.treads()) and steps.size <= 1 << 48 and 0 <= creaks < max_run_boards
  claim count_paths(ways.levels, 0, 0, steps, creaks) == ways.count_giving(steps, creaks)

  unfold stand_for(ways.levels, ways.layouts)
}
