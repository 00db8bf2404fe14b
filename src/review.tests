import ./beams { Frame }
import ./model { Known, all_climbs, draw_afternoon, model_creaks, model_total, model_treads }

fn model_outlook(layouts: [List<Int>], steps: [Step]) -> Outlook {
  silent = layouts.count(layout => model_total(layout, steps) == 0)
  if silent == layouts.size { return :silent }
  if silent > 0 { return :gamble(Share { part: silent, whole: layouts.size }) }

  is_known = steps.any(step => layouts.all(layout => model_creaks(layout, step)))
  if is_known { :known_creak } else { :hidden_creak }
}

test "every climb is marked as a whole by every layout that fits" {
  frame = each(Frame.all)
  climbs = all_climbs()
  var hidden_creaks = 0
  for seed in 0..5 {
    for Known { trials, layouts } in draw_afternoon(frame, seed, runs: 5) {
      notes = Notebook(frame, model_treads, trials)
      for climb in climbs {
        steps = stride.steps_along(climb)
        outlook = Review(notes, steps).outlook
        expect outlook == model_outlook(layouts, steps)
        if outlook is :hidden_creak { hidden_creaks += 1 }
      }
    }
  }

  // Some of the climbs were ruled out with no one step to blame.
  expect hidden_creaks > 0
}
