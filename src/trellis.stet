// Counts layouts without listing them.
//
// A trellis has a level of forks for the hall, and another for each tread. Each branch lays the
// next tread's row, and leads to a fork on the next level. So a path from the hall to the top level
// is a layout, and layouts that can go on in the same ways share a fork.
import ./deduction { Window }
import ./share { Share }
import ./stride { Step, max_run_boards }

// `to` is a position in the next level.
pub data Branch { window: Window, to: Size }

pub data Fork { branches: List<Branch> }

pub type Trellis { pub readonly levels: List<List<Fork>> }

pub fn Trellis.new(take levels: List<List<Fork>>) -> Trellis { Trellis { levels } }

pub fn Trellis.treads(self) -> Size { @levels.size - 1 }

// A number of paths for each total that a trial could have, from 0 creaks up.
pub type Tally = [Int; max_run_boards]

// Counts the paths by how many of these steps creak. Totals too high for a Tally are left out.
pub fn Trellis.tally(self, steps: [Step]) -> Tally {
  var tallies: List<Tally> = List.filled(@levels[@treads()].size, [1, 0, 0, 0, 0])
  for level in reverse 0..@treads() {
    arriving = steps.filter(step => step.upper_tread() == level + 1)
    tallies = @levels[level].map(fork => fork.tally(arriving, tallies))
  }

  tallies[0]
}

fn Fork.tally(self, arriving: [Step], above: [Tally]) -> Tally {
  var tally: Tally = [0; max_run_boards]
  for branch in @branches {
    creaks = branch.creaks(arriving)
    onward = above[branch.to]
    for total in 0..max_run_boards {
      if total >= creaks { tally[total] += onward[total - creaks] }
    }
  }

  tally
}

pub fn Trellis.count_silent(self, steps: [Step]) -> Int { @tally(steps)[0] }

// Returns the share of the paths in which all of these steps are silent.
pub fn Trellis.odds(self, steps: [Step]) -> Share {
  Share { part: @count_silent(steps), whole: @count_silent([]) }
}

// Given a number of paths to each fork on a low level, returns how many go on to each fork on a
// high one, with no creak from these steps.
pub fn Trellis.carry_up(
  self,
  take paths: List<Int>,
  low: Size,
  high: Size,
  steps: [Step],
) -> List<Int> {
  for level in low..high {
    arriving = steps.filter(step => step.upper_tread() == level + 1)
    var above = List.filled(@levels[level + 1].size, 0)
    for at, fork in @levels[level] {
      if paths[at] > 0 { fork.spread(paths[at], arriving, edit above) }
    }

    paths = above
  }

  paths
}

fn Fork.spread(self, paths: Int, arriving: [Step], edit above: [Int]) {
  for branch in @branches {
    if branch.creaks(arriving) == 0 { above[branch.to] += paths }
  }
}

// Given a number of paths on from each fork on a high level, returns how many there are from each
// fork on a low one, with no creak from these steps.
pub fn Trellis.carry_down(
  self,
  take paths: List<Int>,
  high: Size,
  low: Size,
  steps: [Step],
) -> List<Int> {
  for level in reverse low..high {
    arriving = steps.filter(step => step.upper_tread() == level + 1)
    paths = @levels[level].map(fork => fork.gather(arriving, paths))
  }

  paths
}

fn Fork.gather(self, arriving: [Step], above: [Int]) -> Int {
  @branches.sum(branch => if branch.creaks(arriving) == 0 { above[branch.to] } else { 0 })
}

fn Branch.creaks(self, arriving: [Step]) -> Size { arriving.count(step => @window.creaks(step)) }
