import ./helpers
import ./model { Known, all_layouts, draw_afternoon, model_creaks, model_total, model_treads }
import ./stride { Board, Side }

fn notebook(frame: Frame, heard: [(Str, Size)]) -> Notebook {
  trials =
    heard.map(((run, creaks)) => Trial { steps: stride.steps_along(helpers.boards(run)), creaks })
  Notebook(frame, 6, trials)
}

fn Notebook.mark_of(self, from: Str, to: Str) -> Mark { @mark(helpers.step(from, to)) }

test "nothing is marked before the first trial" {
  notes = notebook(each(Frame.all), [])
  board = Board { tread: each(1..=6), side: each(Side.all) }
  expect board.steps_up(6).all(step => notes.mark(step) == :unknown)
}

test "one creak in two steps marks neither, until another trial tells them apart" {
  vague = notebook(:three_beams, [("1L 2L 3L", 1)])
  expect vague.mark_of("1L", "2L") == :unknown and vague.mark_of("2L", "3L") == :unknown

  // Whichever step creaked, the two ends are on different beams.
  expect vague.mark_of("1L", "3L") == :safe

  clear = notebook(:three_beams, [("1L 2L 3L", 1), ("2L 3L 4L", 0)])
  expect clear.mark_of("1L", "2L") == :creaky and clear.mark_of("3L", "2L") == :safe
}

test "with two beams, two silent steps end on the beam where they began" {
  expect notebook(:two_beams, [("1L 2M 3L", 0)]).mark_of("1L", "3L") == :creaky
  expect notebook(:three_beams, [("1L 2M 3L", 0)]).mark_of("1L", "3L") == :unknown
}

test "with three beams, a creak clears the boards beside it" {
  expect notebook(:three_beams, [("1M 2M", 1)]).mark_of("1M", each("2L", "2R")) == :safe
  expect notebook(:two_beams, [("1M 2M", 1)]).mark_of("1M", "2L") == :unknown
}

test "a trial at one end of a house's stairs can settle every step to the other end" {
  (frame, treads) = each((Frame.three_beams, 11), (Frame.two_beams, 11), (Frame.two_beams, 15))
  boards = List.filled_by((treads + 1) / 2, i => Board { tread: 2 * i + 1, side: :left })
  steps = stride.steps_along(boards)

  // Of any two steps in a row, just one creaks.
  trials = List.filled_by(steps.size - 1, i => Trial { steps: steps[i..i + 2], creaks: 1 })
  vague = Notebook(frame, treads, trials)
  expect steps.all(step => vague.mark(step) == :unknown)

  silent = each(0, steps.size - 1)
  clear = Notebook(frame, treads, trials + [Trial { steps: [steps[silent]], creaks: 0 }])
  for i, step in steps {
    expect clear.mark(step) == if i % 2 == silent % 2 { :safe } else { :creaky }
  }
}

fn model_mark(layouts: [List<Int>], step: Step) -> Mark {
  creaking = layouts.count(layout => model_creaks(layout, step))
  if creaking == 0 { :safe } else if creaking == layouts.size { :creaky } else { :unknown }
}

test "the marks are just those that hold in every layout that fits" {
  frame = each(Frame.all)
  for Known { trials, layouts } in draw_afternoon(frame, seed: each(0..30), runs: 8) {
    notes = Notebook(frame, model_treads, trials)
    for step in helpers.all_steps(model_treads) {
      expect notes.mark(step) == model_mark(layouts, step)
    }
  }
}

test "each total is counted once for each layout that fits and gives it" {
  frame = each(Frame.all)
  afternoon = draw_afternoon(frame, seed: each(0..10), runs: 8)
  var before = Known { trials: [], layouts: all_layouts(frame) }
  for i, after in afternoon {
    steps = after.trials[i].steps
    totals = before.layouts.map(layout => model_total(layout, steps))
    for total, count in Notebook(frame, model_treads, before.trials).trellis().tally(steps) {
      expect count == totals.count(heard => heard == total)
    }

    before = after
  }
}

test "every layout is counted before the first trial, and none if the trials disagree" {
  expect Notebook(each(Frame.all), 15).trellis().tally([]) == [470_184_984_576, 0, 0, 0, 0]
  expect notebook(:two_beams, [("1L 2L", 0), ("2L 1L", 1)]).trellis().tally([]) == [0; 5]
}
