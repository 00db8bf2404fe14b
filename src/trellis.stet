// Counts layouts without listing them.
//
// A trellis has a level of forks for the hall, and another for each tread. Each branch lays the
// next tread's row, and leads to a fork on the next level. So a path from the hall to the top level
// is a layout, and layouts that can go on in the same ways share a fork.
import ./deduction { Window }
import ./share { Share }
import ./stride { Step, max_run_boards }

// `to` is a position in the next level.
pub data Branch { window: Window, to: Size }

pub data Fork { branches: List<Branch> }

pub type Trellis { pub readonly levels: List<List<Fork>> }

pub fn Trellis.new(take levels: List<List<Fork>>) -> Trellis { Trellis { levels } }

pub fn Trellis.treads(self) -> Size { @levels.size - 1 }

// A number of paths for each total that a trial could have, from 0 creaks up.
pub type Tally = [Int; max_run_boards]

// Counts the paths by how many of these steps creak. Totals too high for a Tally are left out.
pub fn Trellis.tally(self, steps: [Step]) -> Tally {
  var tallies: List<Tally> = List.filled(@levels[@treads()].size, [1, 0, 0, 0, 0])
  for level in reverse 0..@treads() {
    arriving = steps.filter(step => step.upper_tread() == level + 1)
    tallies = @levels[level].map(fork => fork.tally(arriving, tallies))
  }

  tallies[0]
}

fn Fork.tally(self, arriving: [Step], above: [Tally]) -> Tally {
  var tally: Tally = [0; max_run_boards]
  for branch in @branches {
    creaks = arriving.count(step => branch.window.creaks(step))
    for total in creaks..max_run_boards { tally[total] += above[branch.to][total - creaks] }
  }

  tally
}

// Returns the share of the paths in which all of these steps are silent.
pub fn Trellis.odds(self, steps: [Step]) -> Share {
  Share { part: @tally(steps)[0], whole: @tally([])[0] }
}
