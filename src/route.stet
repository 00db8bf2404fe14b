// Finds the climb with the best odds.
//
// There are millions of climbs, and the trials tie distant steps together, so the best one can't be
// put together from the best parts. The search extends climbs a board at a time, and gives one up
// if its *ceiling* is below the best so far. That's the number of ways in which it would be silent,
// if each later step could be chosen after seeing the beams of all the treads reached by then.
import ./share { Share }
import ./stride { Board, Side, Step }
import ./trellis { Trellis }

pub data Route { climb: List<Board>, odds: Share }

// The start of a climb. `arrivals` counts its silent paths to each fork on `level`. That's the
// level before its last board, since most attempts are given up without counting any further.
data Attempt { boards: List<Board>, level: Size, arrivals: List<Int>, ceiling: Int }

// For each step up, the ceiling for taking it after one path to each fork on its lower level.
type Ceilings = Map<Step, List<Int>>

pub fn best(ways: Trellis) -> Route {
  ceilings = find_ceilings(ways)
  var leader = List.filled_by(ways.treads(), i => Board { tread: i + 1, side: :left })
  var most = ways.count_silent(stride.steps_along(leader))

  // The most promising attempts are tried first, so that more of the others can be given up.
  starts = (boards_on(1) + boards_on(2)).map(board => Attempt.start(board, ways, ceilings))
  var pending = starts.sorted_by(start => start.ceiling)
  while pending.pop() is some(attempt) {
    // Millions of climbs may be sure to creak, so those aren't followed even to break a tie.
    if attempt.ceiling < most or attempt.ceiling == 0 { continue }

    if attempt.foot().is_near_landing(ways.treads()) {
      silent = ways.count_silent(stride.steps_along(attempt.boards))
      if silent > most or (silent == most and stride.wins_tie(attempt.boards, leader)) {
        (leader, most) = (attempt.boards, silent)
      }
    }

    pending.append(attempt.extend(ways, ceilings).sorted_by(next => next.ceiling))
  }

  Route { climb: leader, odds: Share { part: most, whole: ways.count_silent([]) } }
}

fn boards_on(tread: stride.Tread) -> List<Board> { Side.all.map(side => Board { tread, side }) }

fn Attempt.start(board: Board, ways: Trellis, ceilings: Ceilings) -> Attempt {
  ceiling = ways.carry_down(ceilings_on(board, ways, ceilings), board.tread, 0, [])[0]
  Attempt { boards: [board], level: 0, arrivals: [1], ceiling }
}

fn Attempt.foot(self) -> Board { @boards[@boards.size - 1] }

fn Attempt.extend(self, ways: Trellis, ceilings: Ceilings) -> List<Attempt> {
  level = @foot().tread
  arrivals = ways.carry_up(@arrivals, @level, level, stride.steps_along(@boards))
  @foot().steps_up(ways.treads()).map(step => Attempt {
    boards: @boards + [step.to],
    level,
    arrivals,
    ceiling: ways.join(arrivals, ceilings[step], level),
  })
}

fn find_ceilings(ways: Trellis) -> Ceilings {
  var ceilings = Ceilings()
  for step in reverse stride.all_steps_up(ways.treads()) {
    onward = ceilings_on(step.to, ways, ceilings)
    ceilings[step] = ways.carry_down(onward, step.to.tread, step.from.tread, [step])
  }

  ceilings
}

fn ceilings_on(board: Board, ways: Trellis, ceilings: Ceilings) -> List<Int> {
  top = ways.treads()
  if board.is_near_landing(top) {
    return ways.carry_down(List.filled(ways.levels[top].size, 1), top, board.tread, [])
  }

  var highest = List.filled(ways.levels[board.tread].size, 0)
  for step in board.steps_up(top) {
    onward = ceilings[step]
    highest = List.filled_by(highest.size, fork => max(highest[fork], onward[fork]))
  }

  highest
}
