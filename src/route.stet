// Finds the climb with the best odds.
//
// There are millions of climbs, and the trials tie distant steps together, so the best one can't be
// put together from the best parts. The search extends climbs a board at a time, and gives one up
// if its *ceiling* is below the best so far. That's the number of ways in which it would be silent,
// if each later step could be chosen after seeing the beams of all the treads reached by then.
import ./beams { Row, count_silent }
import ./ceiling {
  are_among, are_arrivals, are_ceilings, are_departures, carry_down, carry_up, join, silent_through,
}
import ./share { Share }
import ./stride { Board, Side, Step, Tread, comes_first, is_climb, is_step_up, steps_along }
import ./trellis { Trellis, count_paths }

part proofs/route

pub data Route { climb: List<Board>, odds: Share }

// The start of a climb. `arrivals` counts its silent paths to each fork on `level`. That's the
// level before its last board, since most attempts are given up without counting any further.
data Attempt { boards: List<Board>, level: Size, arrivals: List<Int>, ceiling: Int }
  where boards.size > 0

// For each step up, the ceiling for taking it after one path to each fork on its lower level.
type Ceilings = Map<Step, List<Int>>

pub fn best(trellis: Trellis) -> Route {
  proved require trellis.treads() >= 2
  claim result.is_best(trellis.layouts, trellis.treads())

  climb = search(trellis)
  odds = trellis.odds(steps_along(climb))
  prove every other: List<Board> {
    if is_climb(other, trellis.treads()) {
      silent_paths(trellis, other) == count_silent(trellis.layouts, other)
    }
  } by {
    paths_are_ways(trellis, other)
  }

  Route { climb, odds }
}

// It's a climb with these odds, and no other has better odds, or the same and wins the tie.
pub spec fn Route.is_best(self, layouts: [List<Row>], treads: Int) -> Bool {
  is_climb(@climb, treads)
    and @odds.part == count_silent(layouts, @climb)
    and @odds.whole == layouts.size
    and every other: List<Board> {
      silent = count_silent(layouts, other)
      if is_climb(other, treads) and silent > 0 {
        silent < @odds.part or (silent == @odds.part and not comes_first(other, @climb))
      }
    }
}

fn search(trellis: Trellis) -> List<Board> {
  proved require trellis.treads() >= 2
  claim is_climb(result, trellis.treads()) and leaves_no_rival([], result, trellis)

  ceilings = find_ceilings(trellis)
  var leader = List.filled_by(trellis.treads(), i => Board { tread: i + 1, side: :left })
  var most = count_silent_paths(leader, trellis)
  var pending = first_attempts(trellis, ceilings)
  while not pending.is_empty() {
    // The leader is a real climb, and `most` is its exact count.
    invariant is_climb(leader, trellis.treads()) and most == silent_paths(trellis, leader)

    // Any climb that would beat it begins with a pending attempt.
    invariant are_sound(pending, trellis) and leaves_no_rival(pending, leader, trellis)
    decreases work_left(pending, trellis.treads())

    spec before = pending
    spec earlier_leader = leader
    attempt = pending.pop() else never
    proof sets_aside(before, pending, attempt, leader, most, trellis)

    if attempt.is_hopeless(most, leader.size, trellis.treads()) { continue }

    if attempt.foot().is_near_landing(trellis.treads()) {
      silent = count_silent_paths(attempt.boards, trellis)
      if silent > most or (silent == most and stride.wins_tie(attempt.boards, leader)) {
        (leader, most) = (attempt.boards, silent)
      }
    }

    onward = attempt.extend(trellis, ceilings)
    proof follows_up(before, pending, attempt, onward, earlier_leader, leader, trellis)
    pending.append(onward)
  }

  leader
}

fn count_silent_paths(climb: [Board], trellis: Trellis) -> Size {
  proved require is_climb(climb, trellis.treads())
  claim result == silent_paths(trellis, climb)

  trellis.count_silent(steps_along(climb))
}

// Attempts are listed with the most promising last. Trying it first lets more be given up.
fn first_attempts(trellis: Trellis, ceilings: Ceilings) -> List<Attempt> {
  proved require trellis.treads() >= 2 and cover_from(ceilings, 1, trellis)
  claim are_sound(result, trellis)
  claim every climb: List<Board> {
    if is_climb(climb, trellis.treads()) { lead_to(result, climb) }
  } by {
    prove (boards_on(1) + boards_on(2)).has(climb[0])
  }

  starts = (boards_on(1) + boards_on(2)).map(board => Attempt.start(board, trellis, ceilings))
  starts.sorted_by(start => start.ceiling)
}

fn boards_on(tread: Tread) -> List<Board> {
  claim every board: Board { result.has(board) == (board.tread == tread) }

  Side.all.map(side => Board { tread, side })
}

fn Attempt.start(board: Board, trellis: Trellis, ceilings: Ceilings) -> Attempt {
  proved require board.tread <= 2 <= trellis.treads() and cover_from(ceilings, 1, trellis)
  claim result.boards == [board] and result.is_sound(trellis)

  ceiling = carry_down(trellis, ceilings_on(board, trellis, ceilings), board.tread, 0, [])[0]
  Attempt { boards: [board], level: 0, arrivals: [1], ceiling }
}

fn Attempt.foot(self) -> Board { @boards[@boards.size - 1] }

// Millions of climbs may tie, so a tie isn't followed if it's sure to creak or takes more boards.
fn Attempt.is_hopeless(self, most: Int, leader_boards: Size, treads: Size) -> Bool {
  proved require @foot().tread <= treads

  highest_reach = @foot().tread + 2 * (leader_boards - @boards.size)
  @ceiling == 0 or @ceiling < most or (@ceiling == most and highest_reach < treads - 1)
}

fn Attempt.extend(self, trellis: Trellis, ceilings: Ceilings) -> List<Attempt> {
  proved require @is_sound(trellis) and cover_from(ceilings, 1, trellis)
  claim are_sound(result, trellis) and @is_replaced_by(result, trellis.treads())

  arrivals = carry_up(trellis, @arrivals, @level, @foot().tread, steps_along(@boards))
  arrived = Attempt { ..self, level: @foot().tread, arrivals }
  prove every climb: List<Board> {
    if @boards.is_prefix_of(climb) { are_among(steps_along(@boards), steps_along(climb)) }
  } by {
    shares_steps(@boards, climb)
  }

  prove arrived.is_sound(trellis)
  steps = @foot().steps_up(trellis.treads())
  onward = steps.map(step => arrived.take_step(step, trellis, ceilings))
  proof misses_no_step(self, steps, onward, trellis.treads())
  onward.sorted_by(next => next.ceiling)
}

fn Attempt.take_step(self, step: Step, trellis: Trellis, ceilings: Ceilings) -> Attempt {
  proved require @is_sound(trellis) and cover_from(ceilings, 1, trellis)
  proved require step.from == @foot()
    and @level == step.from.tread
    and is_step_up(step, trellis.treads())
  claim result.boards == @boards + [step.to] and result.is_sound(trellis)

  boards = @boards + [step.to]
  prove every climb: List<Board> {
    if boards.is_prefix_of(climb) { @boards.is_prefix_of(climb) and steps_along(climb).has(step) }
  }

  Attempt { ..self, boards, ceiling: join(trellis, @arrivals, ceilings[step], @level) }
}

fn find_ceilings(trellis: Trellis) -> Ceilings {
  claim cover_from(result, 1, trellis)

  steps = stride.all_steps_up(trellis.treads())
  var ceilings = Ceilings()
  for at, step in reverse steps {
    invariant every i in at..steps.size { cover(ceilings, steps[i], trellis) }

    ceilings[step] = ceilings_for(step, trellis, ceilings)
  }

  ceilings
}

fn ceilings_for(step: Step, trellis: Trellis, ceilings: Ceilings) -> List<Int> {
  proved require is_step_up(step, trellis.treads()) and cover_from(ceilings, step.to.tread, trellis)
  claim are_ceilings_for(result, step, trellis)

  carry_down(trellis, ceilings_on(step.to, trellis, ceilings), step.to.tread, step.from.tread, [
    step,
  ])
}

fn ceilings_on(board: Board, trellis: Trellis, ceilings: Ceilings) -> List<Int> {
  proved require board.tread <= trellis.treads() and cover_from(ceilings, board.tread, trellis)
  claim are_departures(trellis, result, board.tread)
  claim every climb: List<Board> {
    if is_climb(climb, trellis.treads()) and climb.has(board) {
      are_ceilings(trellis, result, board.tread, steps_along(climb))
    }
  }

  top = trellis.treads()
  if board.is_near_landing(top) {
    return carry_down(trellis, List.filled(trellis.levels[top].size, 1), top, board.tread, [])
  }

  steps = board.steps_up(top)
  var highest = List.filled(trellis.levels[board.tread].size, 0)
  for at, step in steps {
    invariant are_departures(trellis, highest, board.tread)
    invariant every i in 0..at { are_ceilings_for(highest, steps[i], trellis) }

    prove cover(ceilings, step, trellis)
    onward = ceilings[step]
    highest = List.filled_by(highest.size, fork => max(highest[fork], onward[fork]))
  }

  prove every climb: List<Board> {
    if is_climb(climb, top) and climb.has(board) {
      any step in steps { steps_along(climb).has(step) }
    }
  } by {
    goes_on(climb, board, top)
  }

  highest
}
