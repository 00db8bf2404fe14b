import ./helpers

test "boards may be in either case, with spaces, commas or hyphens between them" {
  line = each("try 1L 2M 4M", "T 1l,2m, 4m", "  Try\t1L-2M-4M ")
  expect parse(line) == :run(helpers.boards("1L 2M 4M"))
}

test "each command but climb and hint can be cut to its first letter" {
  expect parse(each("plan 1L", "P 1L")) == :plan(helpers.boards("1L"))
  expect parse(each("notes", "n")) == :notes
  expect parse(each("route", "r", "R")) == :route
  expect parse(each("hint", "HINT")) == :hint
  expect parse(each("help", "h", "?")) == :help
  expect parse(each("quit", "q")) == :quit
  expect parse("CLIMB 1L") == :climb(helpers.boards("1L"))
  expect parse("c 1L") fails :unknown_command("c")
}

test "a blank line isn't a command" { expect parse(each("", " \t")) is none }

test "a line that can't be read says which word is wrong" {
  expect parse("jump 1L") fails :unknown_command("jump")
  expect parse("try 1L 2X") fails :not_a_board("2X")
  expect parse("quit 1L") fails :extra_words("quit")
}

test "the last board may have a full stop, whatever separators follow it" {
  line = each("try 2L 4L.", "t 2l-4l.", "try 2L 4L. \t", "try 2L 4L.,", "try 2L 4L.-")
  expect parse(line) == :run(helpers.boards("2L 4L"))
}

test "a full stop anywhere else is refused" {
  line = each("try 2L-4L, 6L", "plan 10L.", "climb 2L 4L.", "notes")
  at = each(0..line.size)
  expect parse("{line[..at]}.{line[at..]}") fails :not_a_board(_) | :unknown_command(_)
}
