// The slow model lists every layout of a short staircase, as a beam's number for each board.
import random
import ./beams { Frame }
import ./deduction { Trial }
import ./helpers
import ./stride { Board, Step }

pub const model_treads = 5

table beams_in(frame: Frame) -> Size {
  :two_beams   => 2
  :three_beams => 3
}

pub fn all_layouts(frame: Frame) -> List<List<Int>> {
  beam_count = beams_in(frame)
  var layouts: List<List<Int>> = [[]]
  for _ in 0..model_treads {
    for _ in 0..3 {
      layouts = layouts.flat_map(layout => List.filled_by(beam_count, beam => layout + [beam]))
    }

    layouts.retain(layout => Set.of(layout.last_items(3)).size == beam_count)
  }

  layouts
}

pub fn model_creaks(layout: [Int], step: Step) -> Bool {
  layout[3 * (step.from.tread - 1) + Int(step.from.side)]
    == layout[3 * (step.to.tread - 1) + Int(step.to.side)]
}

pub fn all_climbs() -> List<List<Board>> {
  helpers.boards("1L 1M 1R 2L 2M 2R").flat_map(first => climbs_from([first]))
}

// Every way to go on from these boards to the landing.
fn climbs_from(boards: List<Board>) -> List<List<Board>> {
  foot = boards[boards.size - 1]
  onward = foot.steps_up(model_treads).flat_map(step => climbs_from(boards + [step.to]))
  if foot.is_near_landing(model_treads) { onward + [boards] } else { onward }
}

pub fn model_total(layout: [Int], steps: [Step]) -> Size {
  steps.count(step => model_creaks(layout, step))
}

// Of two runs or climbs that tie, the one with the lower key wins.
pub fn tie_key(boards: [Board]) -> (Int, List<Int>) {
  (boards.size, boards.map(board => 3 * board.tread + Int(board.side)))
}

// The trials so far, and the layouts that fit them.
pub data Known { trials: List<Trial>, layouts: List<List<Int>> }

// Walks random runs on a random staircase, and returns what's known after each.
pub fn draw_afternoon(frame: Frame, seed: Int, runs: Size) -> List<Known> {
  var rng = random.new(seed), afternoon = List<Known>()
  var known = Known { trials: [], layouts: all_layouts(frame) }
  real = copy known.layouts[rng.below(known.layouts.size)]
  for _ in 0..runs {
    steps = stride.steps_along(helpers.random_run(model_treads, edit rng))
    creaks = model_total(real, steps)
    known.layouts.retain(layout => model_total(layout, steps) == creaks)
    known.trials.push(Trial { steps, creaks })
    afternoon.push(known)
  }

  afternoon
}
