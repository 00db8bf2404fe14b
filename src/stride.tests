import ./helpers

test "a board's name reads back, in either case" (board: Board) {
  expect Board.parse("{board}") == board
  expect Board.parse("{board}".lower_ascii()) == board
}

test "other words aren't boards" {
  name = each("", "L", "3", "0L", "-1L", "+1L", "3X", "L3", "3LL", "é", "99999999999999999999L")
  expect Board.parse(name) is none
}

test "a stride is one tread and at most one board sideways, or two treads straight" {
  expect helpers.step("3L", each("4L", "4M", "5L", "2L", "2M", "1L")).is_within_stride()
  expect not helpers.step("3L", each("3L", "3M", "4R", "5M", "6L", "1M")).is_within_stride()
}

test "a run is two to five boards, up or down" {
  check_run(helpers.boards(each("6M 7R", "3L 4M 3L 5L 7L")), 7)
  expect check_run(helpers.boards(each("", "3L")), 7) fails :run_too_short
  expect check_run(helpers.boards("1L 2L 3L 4L 5L 6L"), 7) fails :run_too_long
  expect check_run(helpers.boards("7L 8L"), 7) fails :no_such_board(_)
  expect check_run(helpers.boards("1L 2L 3R"), 7) fails :out_of_stride(_)
}

test "a climb goes up from the hall to the landing" {
  check_climb(helpers.boards(each("2M 4M 6M", "1L 2M 3R 5R 7R")), 7)
  expect check_climb([], 7) fails :no_boards
  expect check_climb(helpers.boards("3M 5M 7M"), 7) fails :starts_too_high(_)
  expect check_climb(helpers.boards("1M 3M 5M"), 7) fails :stops_too_low(_)
  expect check_climb(helpers.boards("2M 4M 3M 5M 7M"), 7) fails :goes_down(_)
  expect check_climb(helpers.boards("2M 5M 7M"), 7) fails :out_of_stride(_)
  expect check_climb(helpers.boards("2M 4M 6M 8M"), 7) fails :no_such_board(_)
}

test "the steps up from a board stop at the top tread" {
  expect helpers.board("3L").steps_up(7).map(step => step.to) == helpers.boards("4L 4M 5L")
  expect helpers.board("6M").steps_up(7).map(step => step.to) == helpers.boards("7L 7M 7R")
  expect helpers.board("7R").steps_up(7).is_empty()
}

test "a tie goes to fewer boards, then to the lower tread, then to the left" {
  (winner, loser) =
    each(("9R 8R", "1L 2L 3L"), ("2M 3R", "2M 4M"), ("2M 3L 5L", "2M 3M 4L"), ("2M 4M", "2R 1M"))
  expect wins_tie(helpers.boards(winner), helpers.boards(loser))
  expect not wins_tie(helpers.boards(each(loser, winner)), helpers.boards(winner))
}
