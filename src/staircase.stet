// The real staircase, with its hidden beams. Once it's built, nothing can change it.
import random
import ./beams {
  Beam, Frame, Row, beam_at, creaks_along, is_layout, is_silent, row_at, shares_beam,
}
import ./route
import ./stride { Board, Side, Step, Tread, comes_first, is_climb }
import ./trellis { Trellis, max_treads }

part proofs/staircase

pub type Staircase { pub readonly layout: List<Row>, pub readonly way_up: List<Board> }
  // Every staircase has a silent climb that the teenager's legs can manage.
  claim is_climb(@way_up, @layout.size) and is_silent(@layout, @way_up)

// Picks a climb first, and then lays each tread so that the climb stays silent.
pub fn Staircase.build(frame: Frame, treads: Size, seed: u64) -> Staircase {
  require treads >= 2
  claim is_layout(result.layout, frame, treads)

  var rng = random.new(seed)
  way_up = pick_climb(treads, edit rng)
  var layout = List.filled_by(treads, _ => pick(frame.rows(), edit rng))
  for i in 1..way_up.size {
    invariant is_layout(layout, frame, treads) and is_silent(layout, way_up[..i])

    from = way_up[i - 1]
    to = way_up[i]
    loaded = layout[from.tread - 1].under(from.side)
    quiet_rows = frame.rows().filter(row => row.under(to.side) != loaded)
    layout[to.tread - 1] = pick(quiet_rows, edit rng)
  }

  Staircase { layout, way_up }
}

// Its way up is the best route for someone who knows just how the beams lie.
pub fn Staircase.lay(frame: Frame, layout: [Row]) -> Staircase {
  proved require 2 <= layout.size <= max_treads and is_layout(layout, frame, layout.size)
  claim result.layout == layout and result.has_shortest_way_up()

  proof middle_is_silent(layout, frame, layout.size)
  Staircase { layout, way_up: route.best(Trellis.of_layout(layout)).climb }
}

// No silent climb has fewer boards, or has as many and wins the tie.
pub spec fn Staircase.has_shortest_way_up(self) -> Bool {
  every other: List<Board> {
    if is_climb(other, @layout.size) and is_silent(@layout, other) {
      not comes_first(other, @way_up)
    }
  }
}

fn pick_climb(treads: Size, edit rng: random.Rng) -> List<Board> {
  require treads >= 2
  claim is_climb(result, treads)
  claim every j in 0..result.size {
    every i in 0..j { result[i].tread < result[j].tread }
  }

  var foot = Board { tread: rng.between(1, 2), side: pick(Side.all, edit rng) }
  var climb: List<Board> = [foot]
  while not foot.is_near_landing(treads) {
    foot = pick(foot.steps_up(treads), edit rng).to
    climb.push(foot)
  }

  climb
}

fn pick<T: Copy>(choices: [T], edit rng: random.Rng) -> T {
  proved require choices.size > 0

  choices[rng.below(choices.size)]
}

pub fn Staircase.beam_under(self, board: Board) -> Beam {
  proved require board.tread <= @layout.size
  claim result == beam_at(@layout, board)

  @layout[board.tread - 1].under(board.side)
}

pub fn Staircase.creaks(self, step: Step) -> Bool {
  proved require step.upper_tread() <= @layout.size
  claim result == shares_beam(@layout, step)

  @beam_under(step.from) == @beam_under(step.to)
}

pub fn Staircase.count_creaks(self, boards: [Board]) -> Size {
  proved require every board in boards { board.tread <= @layout.size }
  claim result == creaks_along(@layout, boards)
  claim result == stride.steps_along(boards).count(step => shares_beam(@layout, step))
  claim (result == 0) == is_silent(@layout, boards)

  stride.steps_along(boards).count(step => @creaks(step))
}
