// The slow model lists every layout of a short staircase, as a beam's number for each board.
import ./stride { Board, Step }

pub const model_treads = 5

pub fn all_layouts(beam_count: Int) -> List<List<Int>> {
  var layouts: List<List<Int>> = [[]]
  for _ in 0..model_treads {
    for _ in 0..3 {
      layouts = layouts.flat_map(layout => List.filled_by(beam_count, beam => layout + [beam]))
    }

    layouts.retain(layout => Set.of(layout.last_items(3)).size == beam_count)
  }

  layouts
}

pub fn model_creaks(layout: [Int], step: Step) -> Bool {
  layout[3 * (step.from.tread - 1) + Int(step.from.side)]
    == layout[3 * (step.to.tread - 1) + Int(step.to.side)]
}

// Every way to go on from these boards to the landing.
pub fn climbs_from(boards: List<Board>) -> List<List<Board>> {
  foot = boards[boards.size - 1]
  onward = foot.steps_up(model_treads).flat_map(step => climbs_from(boards + [step.to]))
  if foot.is_near_landing(model_treads) { onward + [boards] } else { onward }
}

pub fn model_total(layout: [Int], steps: [Step]) -> Size {
  steps.count(step => model_creaks(layout, step))
}

// Of two runs or climbs that tie, the one with the lower key wins.
pub fn tie_key(boards: [Board]) -> (Int, List<Int>) {
  (boards.size, boards.map(board => 3 * board.tread + Int(board.side)))
}
