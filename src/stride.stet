// The boards of a staircase, and the ways that the teenager's legs can move over them. Nothing
// here knows about the beams.

// A short run has at most this many boards.
pub const max_run_boards = 5

pub table Side | letter: Str {
  left         | "L"
  middle       | "M"
  right        | "R"
}

// Treads are numbered from 1 at the bottom.
pub type Tread = Int where it >= 1

pub data Board { tread: Tread, side: Side }

pub Board is Shown {
  fn text(self) -> Text { "{@tread}{@side.letter}" }
}

// Reads a name such as "3L" or "12m".
pub fn Board.parse(name: Str) -> Board? {
  upper = name.upper_ascii()
  side = try Side.all.first_where(each => upper.ends_with(each.letter))
  number = try upper.trim_suffix(side.letter).parse_digits(10)
  Board { tread: try Tread.of(number), side }
}

// One foot stays on `from` while the other comes down on `to`, so both boards carry weight.
pub data Step { from: Board, to: Board }

pub Step is Shown {
  fn text(self) -> Text { "{@from}-{@to}" }
}

pub fn Step.upper_tread(self) -> Tread { max(@from.tread, @to.tread) }

pub fn Step.reversed(self) -> Step { Step { from: @to, to: @from } }

pub fn Step.upward(self) -> Step {
  if @from.tread < @to.tread { self } else { @reversed() }
}

pub fn Step.is_within_stride(self) -> Bool {
  claim result == can_reach(@from, @to)

  sideways = (Int(@to.side) - Int(@from.side)).abs()
  match (@to.tread - @from.tread).abs() {
    1 => sideways <= 1
    2 => sideways == 0
    else => false
  }
}

// Returns the steps that lead up from this board, nearest tread first.
pub fn Board.steps_up(self, treads: Size) -> List<Step> {
  claim every step in result {
    step.from == self and @tread < step.to.tread <= treads and can_reach(self, step.to)
  }

  claim every step: Step {
    if step.from == self and is_step_up(step, treads) { result.has(step) }
  }

  claim result.is_empty() == (@tread >= treads)

  if @tread >= treads { return [] }
  nearby = [
    Step { from: self, to: Board { tread: @tread + 1, side: :left } },
    Step { from: self, to: Board { tread: @tread + 1, side: :middle } },
    Step { from: self, to: Board { tread: @tread + 1, side: :right } },
    Step { from: self, to: Board { tread: @tread + 2, side: @side } },
  ]
  nearby.filter(step => step.to.tread <= treads and step.is_within_stride())
}

// Returns the steps that lead up from any board, from the bottom of the stairs to the top.
pub fn all_steps_up(treads: Size) -> List<Step> {
  claim every step: Step { result.has(step) == is_step_up(step, treads) }
  claim start_in_order(result)

  var steps = List<Step>()
  for below in 0..treads {
    invariant every step: Step {
      steps.has(step) == (is_step_up(step, treads) and step.from.tread <= below)
    }

    for side in Side.all {
      steps.append(Board { tread: below + 1, side }.steps_up(treads))
    }
  }

  steps
}

// Feet take turns, so each board makes a step with the one after it.
pub fn steps_along(boards: [Board]) -> List<Step> {
  claim result.size == max(boards.size - 1, 0)
  claim every i, step in result { step.from == boards[i] and step.to == boards[i + 1] }

  List.filled_by(max(boards.size - 1, 0), i => Step { from: boards[i], to: boards[i + 1] })
}

// A tie goes to fewer boards, and then to the lower or else more leftward of the first that differ.
pub fn wins_tie(boards: [Board], other: [Board]) -> Bool {
  claim result == comes_first(boards, other)

  if boards.size != other.size { return boards.size < other.size }
  for i, board in boards {
    rival = other[i]
    if board.tread != rival.tread { return board.tread < rival.tread }
    if board.side != rival.side { return Int(board.side) < Int(rival.side) }
  }

  false
}

// Why some boards don't make a run or a climb.
pub type Misstep =
  | no_such_board(Board)
  | out_of_stride(Step)
  | run_too_short
  | run_too_long
  | no_boards
  | goes_down(Step)
  | starts_too_high(Board)
  | stops_too_low(Board)

fn check_walk(boards: [Board], treads: Size) {
  claim succeeds == is_walk(boards, treads)

  if boards.first_where(board => board.tread > treads) is some(missing) {
    fail Misstep.no_such_board(missing)
  }

  steps = steps_along(boards)
  if steps.first_where(step => not step.is_within_stride()) is some(stretch) {
    fail Misstep.out_of_stride(stretch)
  }
}

// A run by day may start anywhere, and go both up and down.
pub fn check_run(boards: [Board], treads: Size) {
  claim succeeds == is_run(boards, treads)

  if boards.size < 2 { fail Misstep.run_too_short }
  if boards.size > max_run_boards { fail Misstep.run_too_long }
  check_walk(boards, treads)
}

// A climb goes from the hall, just below the first tread, to the landing, just above the last.
pub fn check_climb(boards: [Board], treads: Size) {
  claim succeeds == is_climb(boards, treads)

  if boards.is_empty() { fail Misstep.no_boards }
  check_walk(boards, treads)

  steps = steps_along(boards)
  if steps.first_where(step => step.to.tread < step.from.tread) is some(descent) {
    fail Misstep.goes_down(descent)
  }

  first = boards[0]
  last = boards[boards.size - 1]
  if not first.is_near_hall() { fail Misstep.starts_too_high(first) }
  if not last.is_near_landing(treads) { fail Misstep.stops_too_low(last) }
}

pub fn Board.is_near_hall(self) -> Bool { @tread <= 2 }

pub fn Board.is_near_landing(self, treads: Size) -> Bool { @tread >= treads - 1 }

// A step changes tread, and covers at most two boards, counting treads and boards sideways.
pub spec fn can_reach(from: Board, to: Board) -> Bool {
  from.tread != to.tread
    and (to.tread - from.tread).abs() + (Int(to.side) - Int(from.side)).abs() <= 2
}

pub spec fn is_step_up(step: Step, treads: Int) -> Bool {
  step.from.tread < step.to.tread <= treads and can_reach(step.from, step.to)
}

pub spec fn are_steps(steps: [Step], treads: Int) -> Bool {
  every step in steps {
    can_reach(step.from, step.to) and step.upper_tread() <= treads
  }
}

pub spec fn is_walk(boards: [Board], treads: Int) -> Bool {
  (every board in boards { board.tread <= treads })
    and every i in 1..boards.size { can_reach(boards[i - 1], boards[i]) }
}

pub spec fn is_run(boards: [Board], treads: Int) -> Bool {
  2 <= boards.size <= 5 and is_walk(boards, treads)
}

pub spec fn is_climb(boards: [Board], treads: Int) -> Bool {
  boards.size > 0
    and boards[0].tread <= 2
    and treads + 1 - boards[boards.size - 1].tread <= 2
    and is_walk(boards, treads)
    and every i in 1..boards.size { boards[i - 1].tread < boards[i].tread }
}

spec fn start_in_order(steps: [Step]) -> Bool {
  every j in 0..steps.size {
    every i in 0..j { steps[i].from.tread <= steps[j].from.tread }
  }
}

// Boards are numbered from left to right, and then upward.
spec fn Board.number(self) -> Int { 3 * @tread + Int(@side) }

pub spec fn comes_first(boards: [Board], other: [Board]) -> Bool {
  if boards.size != other.size { return boards.size < other.size }
  any i in 0..boards.size {
    boards[i].number() < other[i].number() and every j in 0..i { boards[j] == other[j] }
  }
}

pub proof fn ties_are_ordered(first: [Board], second: [Board], third: [Board]) {
  claim if comes_first(first, second) and comes_first(second, third) { comes_first(first, third) }
}
