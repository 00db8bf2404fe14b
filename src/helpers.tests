// Short ways to write boards and beams in a test.
import random
import ./beams { Beam, Row }
import ./stride { Board, Side, Step }

pub fn board(name: Str) -> Board { Board.parse(name) else panic("not a board") }

// Reads names such as "1L 2M 4M".
pub fn boards(names: Str) -> List<Board> { names.words().map(name => board(name)) }

pub fn step(from: Str, to: Str) -> Step { Step { from: board(from), to: board(to) } }

// Reads rows such as "AAB BAB", from the bottom tread up.
pub fn layout(rows: Str) -> List<Row> {
  rows.words().map(row => Row { left: beam(row[0]), middle: beam(row[1]), right: beam(row[2]) })
}

fn beam(letter: u8) -> Beam { Beam.all[letter - 'A'] }

// Every step within a stride, both up and down.
pub fn all_steps(treads: Size) -> List<Step> {
  all_boards = List.filled_by(3 * treads, i => Board { tread: 1 + i / 3, side: Side.all[i % 3] })
  pairs = all_boards.flat_map(from => all_boards.map(to => Step { from, to }))
  pairs.filter(pair => pair.is_within_stride())
}

pub fn random_run(treads: Size, edit rng: random.Rng) -> List<Board> {
  steps = all_steps(treads)
  var run: List<Board> = [steps[rng.below(steps.size)].from]
  for i in 0..rng.between(1, 4) {
    onward = steps.filter(next => next.from == run[i])
    run.push(onward[rng.below(onward.size)].to)
  }

  run
}
