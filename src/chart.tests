import ./helpers

test "the notes show each mark beside the board that the step starts from" {
  trials = [
    Trial { steps: stride.steps_along(helpers.boards("1M 2M")), creaks: 1 },
    Trial { steps: stride.steps_along(helpers.boards("2L 3M 2M")), creaks: 0 },
  ]
  expect notes(Notebook(:three_beams, 3, trials)) == """
    Steps up from each board:   + safe   x creaks   . not proved

       ~ landing ~
      [3L]                |  [3M]                     |  [3R]
      [2L] .    +3M       |  [2M] .    +3M  .         |  [2R] x3M  +3R
      [1L] .    +2M  .    |  [1M] +2L  x2M  +2R  +3M  |  [1R] +2M  .    .
       ~ hall ~

    Trial 1: 1M 2M, 1 creak
    Trial 2: 2L 3M 2M, 0 creaks
    """
}
