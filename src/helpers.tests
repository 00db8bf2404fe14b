// Short ways to write boards and beams in a test.
import ./beams { Beam, Row }
import ./stride { Board, Step }

pub fn board(name: Str) -> Board { Board.parse(name) else panic("not a board") }

// Reads names such as "1L 2M 4M".
pub fn boards(names: Str) -> List<Board> { names.words().map(name => board(name)) }

pub fn step(from: Str, to: Str) -> Step { Step { from: board(from), to: board(to) } }

// Reads rows such as "AAB BAB", from the bottom tread up.
pub fn layout(rows: Str) -> List<Row> {
  rows.words().map(row => Row { left: beam(row[0]), middle: beam(row[1]), right: beam(row[2]) })
}

fn beam(letter: u8) -> Beam { Beam.all[letter - 'A'] }
