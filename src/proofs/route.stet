// Why the search misses nothing: any climb that would beat the leader begins with a pending
// attempt, and is silent on no more paths than that attempt's ceiling.
part of route

spec fn silent_paths(trellis: Trellis, climb: [Board]) -> Int {
  count_paths(trellis.levels, 0, 0, steps_along(climb), 0)
}

proof fn paths_are_ways(trellis: Trellis, climb: [Board]) {
  require is_climb(climb, trellis.treads())
  claim stride.are_steps(steps_along(climb), trellis.treads())
  claim silent_paths(trellis, climb) == trellis.count_giving(steps_along(climb), 0)
  claim silent_paths(trellis, climb) == count_silent(trellis.layouts, climb)

  beams.steps_count_alike(trellis.layouts, climb, steps_along(climb), 0)
}

spec fn are_ceilings_for(paths: [Int], step: Step, trellis: Trellis) -> Bool {
  are_departures(trellis, paths, step.from.tread) and every climb: List<Board> {
    if is_climb(climb, trellis.treads()) and steps_along(climb).has(step) {
      are_ceilings(trellis, paths, step.from.tread, steps_along(climb))
    }
  }
}

spec fn cover(ceilings: Ceilings, step: Step, trellis: Trellis) -> Bool {
  ceilings.get(step) is some(paths) and are_ceilings_for(paths, step, trellis)
}

spec fn cover_from(ceilings: Ceilings, tread: Int, trellis: Trellis) -> Bool {
  every step: Step {
    if is_step_up(step, trellis.treads()) and step.from.tread >= tread {
      cover(ceilings, step, trellis)
    }
  }
}

proof fn goes_on(climb: [Board], board: Board, treads: Int) {
  require is_climb(climb, treads) and climb.has(board) and board.tread < treads - 1
  claim any step in steps_along(climb) { step.from == board and is_step_up(step, treads) }
}

proof fn shares_steps(boards: [Board], climb: [Board]) {
  require boards.is_prefix_of(climb)
  claim are_among(steps_along(boards), steps_along(climb))
}

spec fn starts_a_climb(boards: [Board], treads: Int) -> Bool {
  boards.size > 0
    and boards[0].tread <= 2
    and stride.is_walk(boards, treads)
    and every i in 1..boards.size { boards[i - 1].tread < boards[i].tread }
}

spec fn Attempt.is_sound(self, trellis: Trellis) -> Bool {
  starts_a_climb(@boards, trellis.treads())
    and @level <= @foot().tread
    and are_arrivals(trellis, @arrivals, @level)
    and every climb: List<Board> {
      if is_climb(climb, trellis.treads()) and @boards.is_prefix_of(climb) {
        silent_paths(trellis, climb) <= @ceiling
          and silent_paths(trellis, climb)
            <= silent_through(trellis, @arrivals, @level, steps_along(climb))
      }
    }
}

spec fn are_sound(attempts: [Attempt], trellis: Trellis) -> Bool {
  every attempt in attempts { attempt.is_sound(trellis) }
}

spec fn lead_to(attempts: [Attempt], climb: [Board]) -> Bool {
  any attempt in attempts { attempt.boards.is_prefix_of(climb) }
}

spec fn Attempt.is_replaced_by(self, onward: [Attempt], treads: Int) -> Bool {
  onward.size <= 4
    and (every next in onward { @foot().tread < next.foot().tread <= treads })
    and every climb: List<Board> {
      if is_climb(climb, treads) and @boards.is_prefix_of(climb) and climb.size > @boards.size {
        lead_to(onward, climb)
      }
    }
}

proof fn misses_no_step(attempt: Attempt, steps: [Step], onward: [Attempt], treads: Int) {
  require every step: Step {
    steps.has(step) == (step.from == attempt.foot() and is_step_up(step, treads))
  }

  require onward.size == steps.size and steps.size <= 4
  require every i, step in steps { onward[i].boards == attempt.boards + [step.to] }
  claim attempt.is_replaced_by(onward, treads)

  prove every climb: List<Board> {
    if is_climb(climb, treads)
        and attempt.boards.is_prefix_of(climb)
        and climb.size > attempt.boards.size {
      lead_to(onward, climb)
    }
  }
}

spec fn beats(climb: [Board], leader: [Board], trellis: Trellis) -> Bool {
  silent = silent_paths(trellis, climb)
  silent > silent_paths(trellis, leader)
    or (silent == silent_paths(trellis, leader) and comes_first(climb, leader))
}

spec fn is_rival(climb: [Board], leader: [Board], trellis: Trellis) -> Bool {
  is_climb(climb, trellis.treads())
    and silent_paths(trellis, climb) > 0
    and beats(climb, leader, trellis)
}

spec fn leaves_no_rival(pending: [Attempt], leader: [Board], trellis: Trellis) -> Bool {
  every climb: List<Board> {
    if is_rival(climb, leader, trellis) { lead_to(pending, climb) }
  }
}

// An attempt is replaced by four at most, which are all higher up.
spec fn work_left(pending: [Attempt], treads: Int) -> Int {
  claim result >= 0

  pending.sum(attempt => 5.power(treads - attempt.foot().tread))
}

proof fn sets_aside(
  before: [Attempt],
  pending: [Attempt],
  attempt: Attempt,
  leader: [Board],
  most: Size,
  trellis: Trellis,
) {
  require before == pending + [attempt]
  require most == silent_paths(trellis, leader)
  require are_sound(before, trellis) and leaves_no_rival(before, leader, trellis)
  claim attempt.is_sound(trellis) and are_sound(pending, trellis)
  claim work_left(pending, trellis.treads()) < work_left(before, trellis.treads())
  claim if attempt.is_hopeless(most, leader.size, trellis.treads()) {
    leaves_no_rival(pending, leader, trellis)
  }

  prove every climb: List<Board> {
    if is_climb(climb, trellis.treads()) and attempt.boards.is_prefix_of(climb) {
      trellis.treads() - 1 <= attempt.foot().tread + 2 * (climb.size - attempt.boards.size)
    }
  }
}

proof fn follows_up(
  before: [Attempt],
  pending: [Attempt],
  attempt: Attempt,
  onward: [Attempt],
  earlier: [Board],
  leader: [Board],
  trellis: Trellis,
) {
  spec treads = trellis.treads()

  require before == pending + [attempt] and attempt.is_replaced_by(onward, treads)
  require leaves_no_rival(before, earlier, trellis)
    and (leader == earlier or beats(leader, earlier, trellis))
  require not is_rival(attempt.boards, leader, trellis)

  claim leaves_no_rival(pending + onward, leader, trellis)
  claim work_left(pending + onward, treads) < work_left(before, treads)

  leaves_less_work(attempt, onward, treads)
  prove every climb: List<Board> {
    if is_rival(climb, leader, trellis) { lead_to(pending + onward, climb) }
  } by {
    stride.ties_are_ordered(climb, leader, earlier)
  }
}

proof fn leaves_less_work(attempt: Attempt, onward: [Attempt], treads: Int) {
  require attempt.is_replaced_by(onward, treads)

  spec above = treads - attempt.foot().tread
  claim work_left(onward, treads) < 5.power(above)

  prove every next in onward { 5.power(treads - next.foot().tread) <= 5.power(above - 1) } by {
    power_of_sum(5, treads - next.foot().tread, next.foot().tread - attempt.foot().tread - 1)
  }

  sum_bounds(onward, next => 5.power(treads - next.foot().tread), 0, 5.power(above - 1))
}
