import ./helpers

test "boards may be in either case, with spaces, commas or hyphens between them" {
  line = each("try 1L 2M 4M", "T 1l,2m, 4m", "  Try\t1L-2M-4M ")
  expect parse(line) == :run(helpers.boards("1L 2M 4M"))
}

test "each command but climb and hint can be cut to its first letter" {
  expect parse(each("plan 1L", "P 1L")) == :plan(helpers.boards("1L"))
  expect parse(each("notes", "n")) == :notes
  expect parse(each("route", "r", "R")) == :route
  expect parse(each("hint", "HINT")) == :hint
  expect parse(each("help", "h", "?")) == :help
  expect parse(each("quit", "q")) == :quit
  expect parse("CLIMB 1L") == :climb(helpers.boards("1L"))
  expect parse("c 1L") fails :unknown_command("c")
}

test "a blank line isn't a command" { expect parse(each("", " \t")) is none }

test "a line that can't be read says which word is wrong" {
  expect parse("jump 1L") fails :unknown_command("jump")
  expect parse("try 1L 2X") fails :not_a_board("2X")
  expect parse("quit 1L") fails :extra_words("quit")
}

test "the last board may have a full stop, whatever separators follow it" {
  line = each("try 2L 4L.", "t 2l-4l.", "try 2L 4L. \t", "try 2L 4L.,", "try 2L 4L.-")
  expect parse(line) == :run(helpers.boards("2L 4L"))
}

test "a full stop anywhere else is refused" {
  line = each("try 2L-4L, 6L", "plan 10L.", "climb 2L 4L.", "notes")
  at = each(0..line.size)
  expect parse("{line[..at]}.{line[at..]}") fails :not_a_board(_) | :unknown_command(_)
}

// There are just a few boards, so that chains often meet.
table Name   | typed: Str {
  left       | "2L"
  lower_case | "2l"
  beside     | "2M"
  above      | "4L"
}

// What may follow a chain, and whether the next chain can carry on from it.
table Ending      | typed: Str | can_carry_on: Bool {
  space           | " "        | true
  comma           | ","        | true
  tab             | "\t"       | true
  several         | " ,\t "    | true
  two_hyphens     | "--"       | false
  hyphen_first    | "- "       | false
  hyphen_last     | ",-"       | false
  carriage_return | " \r "     | false
}

// A chain, or a board by itself.
data Piece { names: List<Name>, ending: Ending } where 1 <= names.size <= 3

test "a board counts once just where two chains meet on it" (start: Ending, pieces: List<Piece>) {
  var line = "try{each(start.typed, "-")}", boards = List<Board>(), can_carry_on = false
  for piece in pieces {
    line.add(piece.names.map(name => name.typed).join("-") + piece.ending.typed)
    written = piece.names.map(name => helpers.board(name.typed))
    is_chain = written.size >= 2
    carries_on = can_carry_on and is_chain and boards.last() == written[0]
    boards.extend(if carries_on { written[1..] } else { written[..] })
    can_carry_on = is_chain and piece.ending.can_carry_on
    expect parse(line) == :run(boards)
  }
}
