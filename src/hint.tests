import ./beams { Frame }
import ./helpers
import ./model { Known, draw_afternoon, model_total, model_treads, tie_key }
import ./notebook { Notebook }

// Lists every sequence of the climb's boards, and keeps those that go from neighbor to neighbor.
fn model_runs(climb: [Board]) -> List<List<Board>> {
  var sequences = List.filled_by(climb.size, at => List.filled(1, at)), runs = List<List<Board>>()
  for size in 2..=5 {
    sequences = sequences.flat_map(places => List.filled_by(climb.size, at => places + [at]))
    for places in sequences {
      if every i in 1..size { (places[i] - places[i - 1]).abs() == 1 } {
        runs.push(places.map(at => climb[at]))
      }
    }
  }

  runs
}

fn model_tally(layouts: [List<Int>], run: [Board]) -> List<Int> {
  steps = stride.steps_along(run)
  var tally = List.filled(5, 0)
  for layout in layouts { tally[model_total(layout, steps)] += 1 }

  tally
}

test "a hint is the best of all trials on the best route, by a count of every layout that fits" {
  frame = each(Frame.all)
  for Known { trials, layouts } in draw_afternoon(frame, seed: each(0..20), runs: 6) {
    trellis = Notebook(frame, model_treads, trials).trellis()
    climb = route.best(trellis).climb
    if model_tally(layouts, climb)[0] == layouts.size {
      expect advise(trellis, 1) == :needless and advise(trellis, 0) == :needless
      continue
    }

    runs = model_runs(climb).sorted_by(run => (model_tally(layouts, run).sorted()[4], tie_key(run)))
    shares = model_tally(layouts, runs[0]).map(part => Share { part, whole: layouts.size })
    expect advise(trellis, 1) == :trial(runs[0], shares) and advise(trellis, 0) == :too_late
    expect shares.count(share => share.part > 0) > 1
  }
}

test "every run along a climb is considered, from any of its boards" {
  climb = helpers.boards("1L 2M 4M 5R 7R 8M 9M")
  expect Set.of(runs_along(climb)) == Set.of(model_runs(climb))
}
