// Finds the climb with the best odds.
//
// There are millions of climbs, and the trials tie distant steps together, so the best one can't be
// put together from the best parts. The search extends climbs a board at a time, and gives one up
// if its *ceiling* is below the best so far. That's the number of ways in which it would be silent,
// if each later step could be chosen after seeing the beams of all the treads reached by then.
import ./beams { Row, count_silent }
import ./share { Share }
import ./stride { Board, Side, Step, Tread, comes_first, is_climb, is_step_up, steps_along }
import ./trellis { Trellis }

part proofs/route

pub data Route { climb: List<Board>, odds: Share }

// The start of a climb. `arrivals` counts its silent paths to each fork on `level`. That's the
// level before its last board, since most attempts are given up without counting any further.
data Attempt { boards: List<Board>, level: Size, arrivals: List<Int>, ceiling: Int }
  where boards.size > 0

// For each step up, the ceiling for taking it after one path to each fork on its lower level.
type Ceilings = Map<Step, List<Int>>

pub fn best(ways: Trellis) -> Route {
  proved require ways.treads() >= 2
  claim result.is_best(ways.layouts, ways.treads())

  climb = search(ways)
  odds = ways.odds(steps_along(climb))
  prove every other: List<Board> {
    if is_climb(other, ways.treads()) {
      silent_paths(ways, other) == count_silent(ways.layouts, other)
    }
  } by {
    paths_are_ways(ways, other)
  }

  Route { climb, odds }
}

// It's a climb with these odds, and no other has better odds, or the same and wins the tie.
pub spec fn Route.is_best(self, layouts: [List<Row>], treads: Int) -> Bool {
  is_climb(@climb, treads)
    and @odds.part == count_silent(layouts, @climb)
    and @odds.whole == layouts.size
    and every other: List<Board> {
      silent = count_silent(layouts, other)
      if is_climb(other, treads) and silent > 0 {
        silent < @odds.part or (silent == @odds.part and not comes_first(other, @climb))
      }
    }
}

fn search(ways: Trellis) -> List<Board> {
  proved require ways.treads() >= 2
  claim is_climb(result, ways.treads()) and leaves_no_rival([], result, ways)

  ceilings = find_ceilings(ways)
  var leader = List.filled_by(ways.treads(), i => Board { tread: i + 1, side: :left })
  var most = count_silent_paths(leader, ways)
  var pending = first_attempts(ways, ceilings)
  while not pending.is_empty() {
    // The leader is a real climb, and `most` is its exact count.
    invariant is_climb(leader, ways.treads()) and most == silent_paths(ways, leader)

    // Any climb that would beat it begins with a pending attempt.
    invariant are_sound(pending, ways) and leaves_no_rival(pending, leader, ways)
    decreases work_left(pending, ways.treads())

    spec before = pending
    spec earlier_leader = leader
    attempt = pending.pop() else never
    proof sets_aside(before, pending, attempt, leader, most, ways)

    if attempt.is_hopeless(most, leader.size, ways.treads()) { continue }

    if attempt.foot().is_near_landing(ways.treads()) {
      silent = count_silent_paths(attempt.boards, ways)
      if silent > most or (silent == most and stride.wins_tie(attempt.boards, leader)) {
        (leader, most) = (attempt.boards, silent)
      }
    }

    onward = attempt.extend(ways, ceilings)
    proof follows_up(before, pending, attempt, onward, earlier_leader, leader, ways)
    pending.append(onward)
  }

  leader
}

fn count_silent_paths(climb: [Board], ways: Trellis) -> Size {
  proved require is_climb(climb, ways.treads())
  claim result == silent_paths(ways, climb)

  ways.count_silent(steps_along(climb))
}

// Attempts are listed with the most promising last. Trying it first lets more be given up.
fn first_attempts(ways: Trellis, ceilings: Ceilings) -> List<Attempt> {
  proved require ways.treads() >= 2 and cover_from(ceilings, 1, ways)
  claim are_sound(result, ways)
  claim every climb: List<Board> {
    if is_climb(climb, ways.treads()) { lead_to(result, climb) }
  } by {
    prove (boards_on(1) + boards_on(2)).has(climb[0])
  }

  starts = (boards_on(1) + boards_on(2)).map(board => Attempt.start(board, ways, ceilings))
  starts.sorted_by(start => start.ceiling)
}

fn boards_on(tread: Tread) -> List<Board> {
  claim every board: Board { result.has(board) == (board.tread == tread) }

  Side.all.map(side => Board { tread, side })
}

fn Attempt.start(board: Board, ways: Trellis, ceilings: Ceilings) -> Attempt {
  proved require board.tread <= 2 <= ways.treads() and cover_from(ceilings, 1, ways)
  claim result.boards == [board] and result.is_sound(ways)

  ceiling = ways.carry_down(ceilings_on(board, ways, ceilings), board.tread, 0, [])[0]
  Attempt { boards: [board], level: 0, arrivals: [1], ceiling }
}

fn Attempt.foot(self) -> Board { @boards[@boards.size - 1] }

// Millions of climbs may tie, so a tie isn't followed if it's sure to creak or takes more boards.
fn Attempt.is_hopeless(self, most: Int, leader_boards: Size, treads: Size) -> Bool {
  proved require @foot().tread <= treads

  highest_reach = @foot().tread + 2 * (leader_boards - @boards.size)
  @ceiling == 0 or @ceiling < most or (@ceiling == most and highest_reach < treads - 1)
}

fn Attempt.extend(self, ways: Trellis, ceilings: Ceilings) -> List<Attempt> {
  proved require @is_sound(ways) and cover_from(ceilings, 1, ways)
  claim are_sound(result, ways) and @is_replaced_by(result, ways.treads())

  arrivals = ways.carry_up(@arrivals, @level, @foot().tread, steps_along(@boards))
  arrived = Attempt { ..self, level: @foot().tread, arrivals }
  prove every climb: List<Board> {
    if @boards.is_prefix_of(climb) { trellis.are_among(steps_along(@boards), steps_along(climb)) }
  } by {
    shares_steps(@boards, climb)
  }

  prove arrived.is_sound(ways)
  steps = @foot().steps_up(ways.treads())
  onward = steps.map(step => arrived.take_step(step, ways, ceilings))
  proof misses_no_step(self, steps, onward, ways.treads())
  onward.sorted_by(next => next.ceiling)
}

fn Attempt.take_step(self, step: Step, ways: Trellis, ceilings: Ceilings) -> Attempt {
  proved require @is_sound(ways) and cover_from(ceilings, 1, ways)
  proved require step.from == @foot()
    and @level == step.from.tread
    and is_step_up(step, ways.treads())
  claim result.boards == @boards + [step.to] and result.is_sound(ways)

  boards = @boards + [step.to]
  prove every climb: List<Board> {
    if boards.is_prefix_of(climb) { @boards.is_prefix_of(climb) and steps_along(climb).has(step) }
  }

  Attempt { ..self, boards, ceiling: ways.join(@arrivals, ceilings[step], @level) }
}

fn find_ceilings(ways: Trellis) -> Ceilings {
  claim cover_from(result, 1, ways)

  steps = stride.all_steps_up(ways.treads())
  var ceilings = Ceilings()
  for at, step in reverse steps {
    invariant every i in at..steps.size { cover(ceilings, steps[i], ways) }

    ceilings[step] = ceilings_for(step, ways, ceilings)
  }

  ceilings
}

fn ceilings_for(step: Step, ways: Trellis, ceilings: Ceilings) -> List<Int> {
  proved require is_step_up(step, ways.treads()) and cover_from(ceilings, step.to.tread, ways)
  claim are_ceilings_for(result, step, ways)

  ways.carry_down(ceilings_on(step.to, ways, ceilings), step.to.tread, step.from.tread, [step])
}

fn ceilings_on(board: Board, ways: Trellis, ceilings: Ceilings) -> List<Int> {
  proved require board.tread <= ways.treads() and cover_from(ceilings, board.tread, ways)
  claim ways.are_departures(result, board.tread)
  claim every climb: List<Board> {
    if is_climb(climb, ways.treads()) and climb.has(board) {
      ways.are_ceilings(result, board.tread, steps_along(climb))
    }
  }

  top = ways.treads()
  if board.is_near_landing(top) {
    return ways.carry_down(List.filled(ways.levels[top].size, 1), top, board.tread, [])
  }

  steps = board.steps_up(top)
  var highest = List.filled(ways.levels[board.tread].size, 0)
  for at, step in steps {
    invariant ways.are_departures(highest, board.tread)
    invariant every i in 0..at { are_ceilings_for(highest, steps[i], ways) }

    prove cover(ceilings, step, ways)
    onward = ceilings[step]
    highest = List.filled_by(highest.size, fork => max(highest[fork], onward[fork]))
  }

  prove every climb: List<Board> {
    if is_climb(climb, top) and climb.has(board) {
      any step in steps { steps_along(climb).has(step) }
    }
  } by {
    goes_on(climb, board, top)
  }

  highest
}
