// Counts layouts without listing them.
//
// A trellis has a level of forks for the hall, and another for each tread. Each branch lays the
// next tread's row, and leads to a fork on the next level. So a path from the hall to the top level
// is a layout, and layouts that can go on in the same ways share a fork.
import ./beams { Row, count_giving, no_row, row_choices }
import ./share { Share }
import ./stride { Step, are_steps, max_run_boards }
import ./window { Window, creaks_above, creaks_onto, creaks_split, window_at }

part proofs/trellis

// Every house is far shorter. Up to here, a count of layouts fits in a Size.
pub const max_treads = 20

// `to` is a position in the next level.
pub data Branch { window: Window, to: Size }

// There's at most one branch for each row that the next tread can have.
pub data Fork { branches: List<Branch> } where branches.size <= row_choices

pub type Trellis {
  pub readonly levels: List<List<Fork>>,
  pub readonly layouts: ProofOnly<List<List<Row>>>,
}
  claim are_joined(@levels) and stand_for(@levels, @layouts)

pub fn Trellis.new(take levels: List<List<Fork>>, layouts: ProofOnly<List<List<Row>>>) -> Trellis {
  proved require are_joined(levels) and stand_for(levels, layouts)

  Trellis { levels, layouts }
}

// Returns a trellis whose only path is this layout.
pub fn Trellis.of_layout(layout: [Row]) -> Trellis {
  proved require layout.size <= max_treads
  claim result.layouts == [layout] and result.treads() == layout.size

  rows = [no_row, no_row] + layout
  var levels: List<List<Fork>> = List.filled_by(layout.size, i => {
    window = Window { two_below: rows[i], one_below: rows[i + 1], top: rows[i + 2] }
    [Fork { branches: [Branch { window, to: 0 }] }]
  })

  levels.push([Fork { branches: [] }])
  proof stand_for_one(levels, layout)
  Trellis(levels, proof_only([layout]))
}

pub fn Trellis.treads(self) -> Size { @levels.size - 1 }

// Returns the windows on the branches that leave this level.
pub fn Trellis.windows(self, level: Size) -> Set<Window> {
  proved require level < @treads()
  claim every window: Window { result.has(window) == has_window(@levels[level], window) }

  var windows = Set<Window>()
  for fork in @levels[level] {
    for branch in fork.branches { windows.add(branch.window) }
  }

  windows
}

pub spec fn has_window(forks: [Fork], window: Window) -> Bool {
  any fork in forks {
    any branch in fork.branches { branch.window == window }
  }
}

pub spec fn Trellis.count_giving(self, steps: [Step], creaks: Int) -> Int {
  count_giving(@layouts, steps, creaks)
}

// A trial's total is anything from no creaks to one on each of its steps.
const max_total = max_run_boards - 1
const tally_size = max_total + 1

// A number of paths for each total that a trial could have, from 0 creaks up.
pub type Tally = [Int; tally_size]

// From a fork on the top level there's one path, which has no steps left to creak.
fn top_tally() -> Tally {
  var tally: Tally = [0; tally_size]
  tally[0] = 1
  tally
}

// Counts the paths by how many of these steps creak. Totals too high for a Tally are left out.
pub fn Trellis.tally(self, steps: [Step]) -> Tally {
  proved require are_steps(steps, @treads())
  claim every total, paths in result { paths == @count_giving(steps, total) }
  claim every paths in result { 0 <= paths <= max_paths }

  var tallies: List<Tally> = List.filled(@levels[@treads()].size, top_tally())
  for level in reverse 0..@treads() { tallies = @tally_level(level, steps, tallies) }

  proof fits(@treads())

  tallies[0]
}

fn Trellis.tally_level(self, level: Size, steps: [Step], above: [Tally]) -> List<Tally> {
  proved require level < @treads() and are_tallies(above, @levels, level + 1, steps)
  claim are_tallies(result, @levels, level, steps)

  proof fits(@treads() - level - 1)
  arriving = steps.filter(step => step.upper_tread() == level + 1)
  tallies = @levels[level].map(fork => fork.tally(arriving, above))
  prove every at in 0..tallies.size {
    every total in 0..tally_size {
      tallies[at][total] == count_paths(@levels, level, at, steps, total)
    }
  } by {
    tallies_add_up(@levels, level, at, steps, above, total)
  }

  tallies
}

fn Fork.tally(self, arriving: [Step], above: [Tally]) -> Tally {
  proved require every branch in @branches { branch.to < above.size }
  proved require every onward in above {
    every paths in onward { 0 <= paths <= max_paths }
  }

  claim every total, paths in result {
    paths == @branches.sum(branch => branch.tallied(arriving, above, total))
  }

  var tally: Tally = [0; tally_size]
  for i, branch in @branches {
    invariant every total, paths in tally {
      0 <= paths <= i * max_paths
        and paths == @branches[..i].sum(done => done.tallied(arriving, above, total))
    }

    creaks = branch.creaks(arriving)
    onward = above[branch.to]
    for total in 0..tally_size {
      if total >= creaks { tally[total] += onward[total - creaks] }
    }
  }

  tally
}

pub fn Trellis.count_silent(self, steps: [Step]) -> Size {
  proved require are_steps(steps, @treads())
  claim result == @count_giving(steps, 0)

  @tally(steps)[0]
}

// Returns the share of the paths in which all of these steps are silent.
pub fn Trellis.odds(self, steps: [Step]) -> Share {
  proved require are_steps(steps, @treads())
  claim result.part == @count_giving(steps, 0) and result.whole == @layouts.size

  Share { part: @count_silent(steps), whole: @count_silent([]) }
}

pub fn Branch.creaks(self, arriving: [Step]) -> Size {
  arriving.count(step => @window.creaks(step))
}

// The hall has one fork, and every branch leads to a fork.
pub spec fn are_joined(levels: [List<Fork>]) -> Bool {
  1 <= levels.size <= max_treads + 1 and levels[0].size == 1 and every level in 0..levels.size - 1 {
    every fork in levels[level] {
      every branch in fork.branches { branch.to < levels[level + 1].size }
    }
  }
}

// Whatever the steps, just as many paths as layouts give each total.
pub spec fn stand_for(levels: [List<Fork>], layouts: [List<Row>]) -> Bool {
  opaque
  every steps: List<Step>, creaks: Int {
    if are_steps(steps, levels.size - 1) {
      count_paths(levels, 0, 0, steps, creaks) == count_giving(layouts, steps, creaks)
    }
  }
}

// The number of paths from one fork to the top, along which these steps creak this many times.
pub spec fn count_paths(
  levels: [List<Fork>],
  level: Int,
  at: Int,
  steps: [Step],
  creaks: Int,
) -> Int {
  decreases max(levels.size - level, 0)
  claim 0 <= result <= row_choices.power(levels.size - 1 - level)
  claim if creaks < 0 { result == 0 }

  if not (0 <= level < levels.size and 0 <= at < levels[level].size) { return 0 }
  if level == levels.size - 1 { return Int(creaks == 0) }
  levels[level][at].branches.sum(
    branch => count_paths(
      levels,
      level + 1,
      branch.to,
      steps,
      creaks - creaks_onto(level + 1, branch.window, steps),
    )
  )
}
