import ./helpers

fn creaks_of(run: Str) -> Int {
  stairs = Staircase { layout: helpers.layout("AAB BAB ABB"), way_up: helpers.boards("1L 2L") }
  stairs.count_creaks(helpers.boards(run))
}

test "a step creaks when both boards rest on one beam" {
  expect creaks_of(each("1L 2L", "2L 1L", "1M 3M")) == 0
  expect creaks_of(each("1L 2M", "2M 1L", "1L 3L")) == 1
  expect creaks_of("1R 2R 3M 2M 1M") == 3
}

test "a foot that has been lifted loads nothing" { expect creaks_of("1L 2L 3L") == 0 }

test "a step that's taken twice creaks twice" { expect creaks_of("1L 2M 1L") == 2 }

test "every staircase has a silent climb" (frame: Frame, extra_treads: u8, seed: u64) {
  treads = 2 + Int(extra_treads)
  stairs = Staircase.build(frame, treads, seed)
  stride.check_climb(stairs.way_up, treads)
  expect stairs.count_creaks(stairs.way_up) == 0
}

test "different seeds give different staircases" {
  frame = each(Frame.all)
  layouts = List.filled_by(100, seed => Staircase.build(frame, 12, u64(seed)).layout)
  expect Set.of(layouts).size == 100
}
