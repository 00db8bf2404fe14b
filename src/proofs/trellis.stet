// What a trellis's counts mean, and why they can't overflow: each level multiplies them by
// row_choices at most.
part of trellis

pub const max_paths = row_choices.pow(max_treads)

pub proof fn fits(treads: Int) {
  require 0 <= treads <= max_treads
  claim row_choices.power(treads) <= max_paths
}

spec fn are_tallies(tallies: [Tally], levels: [List<Fork>], level: Int, steps: [Step]) -> Bool {
  0 <= level < levels.size and tallies.size == levels[level].size and every at in 0..tallies.size {
    every total in 0..tally_size {
      tallies[at][total] == count_paths(levels, level, at, steps, total)
    }
  }
}

spec fn Branch.tallied(self, arriving: [Step], above: [Tally], total: Int) -> Int {
  left = total - arriving.count(step => @window.creaks(step))
  if @to < above.size and 0 <= left < tally_size { above[@to][left] } else { 0 }
}

proof fn tallies_add_up(
  levels: [List<Fork>],
  level: Int,
  at: Int,
  steps: [Step],
  above: [Tally],
  total: Int,
) {
  require level >= 0 and are_tallies(above, levels, level + 1, steps)
  require 0 <= at < levels[level].size and total < tally_size

  spec arriving = steps.filter(step => step.upper_tread() == level + 1)
  claim count_paths(levels, level, at, steps, total)
    == levels[level][at].branches.sum(branch => branch.tallied(arriving, above, total))
}

pub proof fn paths_are_layouts(trellis: Trellis, steps: [Step], creaks: Int) {
  require are_steps(steps, trellis.treads()) and 0 <= creaks < tally_size
  claim count_paths(trellis.levels, 0, 0, steps, creaks) == trellis.count_giving(steps, creaks)
}

// Each level has one fork, whose only branch lays this layout's next row.
spec fn are_path_of(levels: [List<Fork>], layout: [Row]) -> Bool {
  levels.size == layout.size + 1
    and (every forks in levels { forks.size == 1 })
    and every level in 0..layout.size {
      levels[level][0].branches is [branch]
        and branch.to == 0
        and branch.window == window_at(layout, level + 1)
    }
}

proof fn counts_one_path(
  levels: [List<Fork>],
  layout: [Row],
  level: Int,
  steps: [Step],
  creaks: Int,
) {
  require are_path_of(levels, layout)
    and are_steps(steps, layout.size)
    and 0 <= level <= layout.size
  claim count_paths(levels, level, 0, steps, creaks)
    == Int(creaks_above(layout, steps, level) == creaks)
  decreases layout.size - level

  if level < layout.size {
    heard = creaks_onto(level + 1, window_at(layout, level + 1), steps)
    creaks_split(layout, steps, level + 1)
    counts_one_path(levels, layout, level + 1, steps, creaks - heard)
  }
}

proof fn stand_for_one(levels: [List<Fork>], layout: [Row]) {
  require are_path_of(levels, layout)
  claim stand_for(levels, [layout])

  prove every steps: List<Step>, creaks: Int {
    if are_steps(steps, layout.size) {
      count_paths(levels, 0, 0, steps, creaks) == count_giving([layout], steps, creaks)
    }
  } by {
    counts_one_path(levels, layout, 0, steps, creaks)
  }
}
