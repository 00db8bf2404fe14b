// Short ways to write boards and beams in a test.
import ./stride { Board, Step }

pub fn board(name: Str) -> Board { Board.parse(name) else panic("not a board") }

// Reads names such as "1L 2M 4M".
pub fn boards(names: Str) -> List<Board> { names.words().map(name => board(name)) }

pub fn step(from: Str, to: Str) -> Step { Step { from: board(from), to: board(to) } }
