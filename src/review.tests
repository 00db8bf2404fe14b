import random
import ./beams { Frame }
import ./deduction { Trial }
import ./helpers
import ./model { all_layouts, climbs_from, model_creaks, model_total, model_treads }

fn model_outlook(layouts: [List<Int>], steps: [Step]) -> Outlook {
  silent = layouts.count(layout => model_total(layout, steps) == 0)
  if silent == layouts.size { return :silent }
  if silent > 0 { return :gamble(Share { part: silent, whole: layouts.size }) }

  is_known = steps.any(step => layouts.all(layout => model_creaks(layout, step)))
  if is_known { :known_creak } else { :hidden_creak }
}

test "every climb is marked as a whole by every layout that fits" {
  (frame, beam_count) = each((Frame.two_beams, 2), (Frame.three_beams, 3))
  climbs = helpers.boards("1L 1M 1R 2L 2M 2R").flat_map(first => climbs_from([first]))
  var hidden_creaks = 0
  for seed in 0..5 {
    var rng = random.new(seed), layouts = all_layouts(beam_count), trials = List<Trial>()
    real = copy layouts[rng.below(layouts.size)]
    for _ in 0..5 {
      walked = stride.steps_along(helpers.random_run(model_treads, edit rng))
      creaks = walked.count(step => model_creaks(real, step))
      layouts.retain(layout => walked.count(step => model_creaks(layout, step)) == creaks)
      trials.push(Trial { steps: walked, creaks })

      notes = Notebook(frame, model_treads, trials)
      for climb in climbs {
        steps = stride.steps_along(climb)
        outlook = Review(notes, steps).outlook
        expect outlook == model_outlook(layouts, steps)
        if outlook is :hidden_creak { hidden_creaks += 1 }
      }
    }
  }

  // Some of the climbs were ruled out with no one step to blame.
  expect hidden_creaks > 0
}
