import random
import ./beams { Frame }
import ./deduction { Trial }
import ./helpers
import ./model { all_layouts, climbs_from, model_total, model_treads, tie_key }
import ./notebook { Notebook }

test "the best route is the best of all climbs, by a count of every layout that fits" {
  (frame, beam_count) = each((Frame.two_beams, 2), (Frame.three_beams, 3))
  climbs = helpers.boards("1L 1M 1R 2L 2M 2R").flat_map(first => climbs_from([first]))
  var rng = random.new(each(0..10))
  var layouts = all_layouts(beam_count), trials = List<Trial>()
  real = copy layouts[rng.below(layouts.size)]
  for _ in 0..8 {
    walked = stride.steps_along(helpers.random_run(model_treads, edit rng))
    creaks = model_total(real, walked)
    layouts.retain(layout => model_total(layout, walked) == creaks)
    trials.push(Trial { steps: walked, creaks })

    routes = climbs.map(climb => {
      steps = stride.steps_along(climb)
      silent = layouts.count(layout => model_total(layout, steps) == 0)
      Route { climb, odds: Share { part: silent, whole: layouts.size } }
    })

    expect best(Notebook(frame, model_treads, trials).trellis())
      == routes.min_by(route => (-route.odds.part, tie_key(route.climb)))
  }
}
