import ./helpers
import ./model { all_climbs, all_layouts, model_total, tie_key }

fn creaks_of(run: Str) -> Int {
  stairs = Staircase { layout: helpers.layout("AAB BAB ABB"), way_up: helpers.boards("1L 2L") }
  stairs.count_creaks(helpers.boards(run))
}

test "a step creaks when both boards rest on one beam" {
  expect creaks_of(each("1L 2L", "2L 1L", "1M 3M")) == 0
  expect creaks_of(each("1L 2M", "2M 1L", "1L 3L")) == 1
  expect creaks_of("1R 2R 3M 2M 1M") == 3
}

test "a foot that has been lifted loads nothing" { expect creaks_of("1L 2L 3L") == 0 }

test "a step that's taken twice creaks twice" { expect creaks_of("1L 2M 1L") == 2 }

test "every staircase has a silent climb" (frame: Frame, extra_treads: u8, seed: u64) {
  treads = 2 + Int(extra_treads)
  stairs = Staircase.build(frame, treads, seed)
  stride.check_climb(stairs.way_up, treads)
  expect stairs.count_creaks(stairs.way_up) == 0
}

test "different seeds give different staircases" {
  frame = each(Frame.all)
  layouts = List.filled_by(100, seed => Staircase.build(frame, 12, u64(seed)).layout)
  expect Set.of(layouts).size == 100
}

test "a seed still deals the same beams and the same way up" {
  (frame, rows, way_up) = each(
    (Frame.three_beams, "ABC ABC BAC BCA BCA ABC CBA BAC BAC ABC ACB", "2L 4L 6L 8L 10L"),
    (Frame.two_beams, "AAB AAB ABB BAB BAA AAB BBA BAA ABB AAB ABA", "2L 4L 6L 8L 10L"),
    (
      Frame.two_beams,
      "BAA BAB BBA AAB ABB BAA ABA ABA AAB BAA ABA BAA AAB BBA BAB",
      "2L 4L 6L 8L 10L 11L 12L 13M 14L",
    ),
  )
  layout = helpers.layout(rows)
  expect Staircase.build(frame, layout.size, 7)
    == Staircase { layout, way_up: helpers.boards(way_up) }
}

test "any beams laid by hand have a way up, which is the first of all their silent climbs" {
  frame = each(Frame.all)
  in_order = all_climbs().sorted_by(climb => tie_key(climb))
  for numbers in all_layouts(frame) {
    layout = numbers.chunks(3)
      .map(row => Row { left: Beam.all[row[0]], middle: Beam.all[row[1]], right: Beam.all[row[2]] })
    expect Staircase.lay(frame, layout).way_up
      == in_order.first_where(climb => model_total(numbers, stride.steps_along(climb)) == 0)
  }
}

test "the way up zigzags if every straight step creaks" {
  stairs = Staircase.lay(:three_beams, helpers.layout("ABC ".repeat(11)))
  expect stairs.way_up == helpers.boards("2L 3M 4L 5M 6L 7M 8L 9M 10L")
}
