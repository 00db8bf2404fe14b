import ./beams { Frame }
import ./model { Known, all_climbs, draw_afternoon, model_total, model_treads, tie_key }
import ./notebook { Notebook }

test "the best route is the best of all climbs, by a count of every layout that fits" {
  frame = each(Frame.all)
  climbs = all_climbs()
  for Known { trials, layouts } in draw_afternoon(frame, seed: each(0..10), runs: 8) {
    routes = climbs.map(climb => {
      steps = stride.steps_along(climb)
      silent = layouts.count(layout => model_total(layout, steps) == 0)
      Route { climb, odds: Share { part: silent, whole: layouts.size } }
    })

    expect best(Notebook(frame, model_treads, trials).trellis())
      == routes.min_by(route => (-route.odds.part, tie_key(route.climb)))
  }
}
